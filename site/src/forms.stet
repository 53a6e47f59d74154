// The form that's open over a screen of batches. The screen keeps it, and not a batch's own view,
// since someone else's change can move a batch or split it while a person is typing.
import ../../share/switchover { Number, Switchover }
import ./link_dialog { LinkDialog }
import ./number_forms { PaperworkDialog }

pub type Form = link(from: Number?) | paperwork(Number)

pub view OpenForm(edit opened: Form?, business: Switchover) {
  match @opened {
    none => {}
    some(:link(from)) => <LinkDialog
      numbers={business.numbers()}
      from={from}
      on.close={@opened = none}
    />
    some(:paperwork(number)) => <PaperworkDialog chosen={[number]} on.close={@opened = none}/>
  }
}
