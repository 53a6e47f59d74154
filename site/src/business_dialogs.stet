// Every dialog with a form that opens over a business's screens. A view opens one by setting its
// `var opened`, which it gives to one of the views below, and the dialog goes when that view does.
//
// Make a new one a case of `BusinessDialog`, which the screen keeps, and which the screen's parts
// ask for with `on.open`. Someone else's change can then move a batch or split it while a person is
// typing. Only make it a `RowDialog` if it should close when its number's row goes.
import time { Date }
import ../../share/phones { Phone }
import ../../share/switchover { Batch, Number, Switchover }
import ./date_dialog { DateDialog }
import ./link_dialog { LinkDialog }
import ./move_dialog { Outcome, Report, ReportDialog }
import ./number_forms { AddNumbersDialog, CorrectionDialog, PaperworkDialog, RenameDialog }
import ./review_dialog { Decision, ReviewDialog }

// ## Those that stay for as long as the screen does

// Each has what it's about, as that was when it opened.
pub type BusinessDialog =
  | add_numbers
  | correction(Number)
  | paperwork(List<Number>)
  | link(from: Number?)
  | date(List<Batch>)
  | report(Outcome, Batch)
  | review(Decision)

// `on.correct` is given the wrong number and then the right one.
pub view OpenDialog(
  edit opened: BusinessDialog?,
  business: Switchover,
  today: Date,
  on.correct: (Phone, Phone),
) {
  // A link or a date is still saved if its dialog is dismissed while it waits for the server. It
  // then closes whichever has been opened since, apart from these two.
  fn close_even_if_late() {
    if @opened is not some(:add_numbers | :correction(_)) { @opened = none }
  }

  match @opened {
    none => {}
    some(:link(from)) => <LinkDialog
      numbers={business.numbers()}
      from={from}
      today={today}
      on.close={close_even_if_late()}
    />
    some(:date(batches)) => <DateDialog batches={batches} on.close={close_even_if_late()}/>
    some(:report(outcome, batch)) => <ReportDialog
      report={Report { outcome, business_id: business.id, batches: [batch] }}
      today={today}
      on.close={@opened = none}
    />
    some(:review(decision)) => <ReviewDialog decision={decision} on.close={@opened = none}/>
    some(:add_numbers | :correction(_) | :paperwork(_)) => <OpenNumberDialog
      opened={edit @opened}
      business={business}
      on.correct={on.correct(value)}
    />
  }
}

// The part of `OpenDialog` that's about listing numbers. The Numbers screen opens no others, and
// draws just this, so that it needn't wait for their code to be downloaded.
pub view OpenNumberDialog(
  edit opened: BusinessDialog?,
  business: Switchover,
  on.correct: (Phone, Phone),
  on.resend,
) {
  match @opened {
    none => {}
    some(:add_numbers) => <AddNumbersDialog business={business} on.close={@opened = none}/>
    some(:correction(wrong)) => <CorrectionDialog
      wrong={wrong}
      on.replace={on.correct((wrong.phone, value))}
      on.close={@opened = none}
    />
    some(:paperwork(chosen)) => <PaperworkDialog
      chosen={chosen}
      on.done={on.resend()}
      on.close={@opened = none}
    />
    some(:link(_) | :date(_) | :report(_, _) | :review(_)) => {}  // These need `OpenDialog`.
  }
}

// ## Those that close with a number's row

// Renaming follows the number as it changes, and paperwork has it as it was when it opened.
pub type RowDialog = rename | paperwork(Number)

pub view OpenRowDialog(edit opened: RowDialog?, number: Number) {
  match @opened {
    none => {}
    some(:rename) => <RenameDialog number={number} on.close={@opened = none}/>
    some(:paperwork(seen)) => <PaperworkDialog chosen={[seen]} on.close={@opened = none}/>
  }
}
