// Every dialog with a form that opens over a business's screens. To add one, give it a case here.
//
// A view opens one by setting its `var opened`, which it gives to an `OpenDialog`. The dialog goes
// when that view does, so the screen keeps the var, and its parts ask with `on.open`. Then someone
// else's change can move a batch or split it while a person is typing. The one exception is
// `NumberMenu`, which keeps its own for the two dialogs that go with its row.
import time { Date }
import ../../share/phones { Phone }
import ../../share/switchover { Batch, Number, Switchover }
import ./date_dialog { DateDialog }
import ./link_dialog { LinkDialog }
import ./move_dialog { Outcome, Report, ReportDialog }
import ./number_forms { AddNumbersDialog, CorrectionDialog, PaperworkDialog, RenameDialog }
import ./review_dialog { Decision, ReviewDialog }

// Each has what it's about as that was when it opened, apart from `rename`, which follows its
// number's name.
pub type BusinessDialog =
  | add_numbers
  | rename(Phone)
  | correction(Number)
  | paperwork(List<Number>)
  | link(from: Number?)
  | date(List<Batch>)
  | report(Outcome, Batch)
  | review(Decision)

// `on.correct` is given the wrong number and then the right one.
pub view OpenDialog(
  edit opened: BusinessDialog?,
  business: Switchover,
  today: Date,
  on.correct: (Phone, Phone),
  on.resend,
) {
  fn close() { @opened = none }

  // A link or a date is still saved if its dialog is dismissed while it waits for the server. It
  // then closes whichever has been opened since, apart from these two.
  fn close_even_if_late() {
    if @opened is not some(:add_numbers | :correction(_)) { close() }
  }

  match @opened {
    none => {}
    some(:add_numbers) => <AddNumbersDialog business={business} on.close={close()}/>
    some(:rename(phone)) => if business.number(phone) is some(number) {
      <RenameDialog number={number} on.close={close()}/>
    }
    some(:correction(wrong)) => <CorrectionDialog
      wrong={wrong}
      on.replace={on.correct((wrong.phone, value))}
      on.close={close()}
    />
    some(:paperwork(chosen)) => <PaperworkDialog
      chosen={chosen}
      on.done={on.resend()}
      on.close={close()}
    />
    some(:link(from)) => <LinkDialog
      numbers={business.numbers()}
      from={from}
      today={today}
      on.close={close_even_if_late()}
    />
    some(:date(batches)) => <DateDialog batches={batches} on.close={close_even_if_late()}/>
    some(:report(outcome, batch)) => <ReportDialog
      report={Report { outcome, business_id: business.id, batches: [batch] }}
      today={today}
      on.close={close()}
    />
    some(:review(decision)) => <ReviewDialog decision={decision} on.close={close()}/>
  }
}
