// Where a customer picks a date, changes it or cancels it.
import calls { Seen }
import time { Date }
import widgets/dialog
import widgets/toasts
import ../../share/switchover { Batch }
import ../../src/calendar
import ../../src/dates
import ./batch_parts { MovingNumbers, describe_batches }
import ./layout { Field }
import ./parts { FormDialog }

// The batches are as they were when the dialog opened, and the server checks that they still are.
pub view DateDialog(batches: List<Batch>, today: Date, on.close) {
  // allow(unchecked-edit): no refresh changes this copy from when the dialog opened.
  live seen = Seen.of(batches.map(batch => batch.outline()))
  live current = batches.first()?.timing.day()

  action pick(day: Date) {
    skip if running

    // This asks afresh, since midnight may have passed while the page was asleep or offline.
    if day == await Server.calendar.today() and not await agrees_to_lock(batches) { return }
    await Server.dates.pick(@seen, day)
    toasts.show("The move is scheduled.", kind: :success)
    await on.close()
  }

  <FormDialog title="Pick a date for {describe_batches(batches)}" on.close={on.close()}>
    <form on.submit={pick(form)}>
      <MovingNumbers batches={batches}/>
      <Field
        label="Move on"
        name="day"
        type="date"
        value={@current}
        min={today}
        required
        autofocus
      />
      <footer>
        if @current is not none {
          <button
            type="button"
            class="ghost danger at-start"
            on.click={
              await Server.dates.cancel(@seen)
              on.close()
            }
          >
            "Cancel the move"
          </button>
        }
        <button type="button" on.click={on.close()}>"Close"</button>
        <button class="primary">"Schedule"</button>
      </footer>
    </form>
  </FormDialog>
}

fn agrees_to_lock(batches: [Batch]) -> Bool {
  await dialog.confirm(
    "Move {describe_batches(batches)} today?",
    "Picking today locks a batch at once. You can then change nothing in it but names, and only a coordinator can call off its move.",
    accept: "Schedule and lock",
    decline: "Go back",
  )
}
