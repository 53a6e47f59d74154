// The form that's open over a screen of batches. The screen keeps it, and not a batch's own view,
// since someone else's change can move a batch or split it while a person is typing.
import time { Date }
import ../../share/switchover { Batch, Number, Switchover }
import ./date_dialog { DateDialog }
import ./link_dialog { LinkDialog }
import ./move_dialog { Outcome, Report, ReportDialog }
import ./number_forms { PaperworkDialog }
import ./review_dialog { Decision, ReviewDialog }

pub type Form =
  | link(from: Number?)
  | paperwork(Number)
  | date(List<Batch>)
  | report(Outcome, Batch)
  | review(Decision)

pub view OpenForm(edit opened: Form?, business: Switchover, today: Date) {
  match @opened {
    none => {}
    some(:date(batches)) => <DateDialog batches={batches} on.close={@opened = none}/>
    some(:report(outcome, batch)) => <ReportDialog
      report={Report { outcome, business_id: business.id, batches: [batch] }}
      today={today}
      on.close={@opened = none}
    />
    some(:review(decision)) => <ReviewDialog decision={decision} on.close={@opened = none}/>
    some(:link(from)) => <LinkDialog
      numbers={business.numbers()}
      from={from}
      today={today}
      on.close={@opened = none}
    />
    some(:paperwork(number)) => <PaperworkDialog chosen={[number]} on.close={@opened = none}/>
  }
}
