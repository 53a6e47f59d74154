// Where a customer picks a date, changes it or cancels it.
import calls { Seen }
import time { Date }
import widgets/dialog
import widgets/toasts
import ../../share/switchover { Batch }
import ../../src/calendar
import ../../src/dates
import ./batch_parts { MovingNumbers, describe_batches }
import ./day_picker { DayPicker }
import ./parts { FormDialog, day_words }

// The batches are as they were when the dialog opened, and the server checks that they still are.
pub view DateDialog(batches: List<Batch>, on.close) {
  // allow(unchecked-edit): no refresh changes this copy from when the dialog opened.
  live seen = Seen.of(batches.map(batch => batch.outline()))
  live current = batches.first()?.timing.day()
  live choices = Server.dates.choices(batches.map(batch => batch.lead.phone))
  var picked = @current

  // This takes away the refusal of the day that was picked before.
  task report_the_day {
    restart on @picked

    Window.report_change("picked-day")
  }

  action pick(day: Date) {
    skip if running

    // This asks afresh, since midnight may have passed while the page was asleep or offline.
    if day == await Server.calendar.today() and not await agrees_to_lock(batches) { return }
    await Server.dates.pick(@seen, day)
    toasts.show("The move is scheduled.", kind: :success)
    await on.close()
  }

  <FormDialog title="Pick a date for {describe_batches(batches)}" on.close={on.close()}>
    <form on.submit={pick(form)}>
      <MovingNumbers batches={batches}/>
      if @choices.failure is some(failure) {
        <p class="alert danger" role="alert">{failure.message}</p>
      } else if @choices is some(days) {
        if days.first_where(choice => choice.obstacle is none) is some(first) {
          <fieldset name="day" aria-label="Move on">
            <DayPicker choices={days} start={first.day} picked={edit @picked}/>
            <input type="hidden" id="picked-day" name="day" value={@picked}/>
            <p role="status">
              if @picked is some(day) {
                "Move on " <strong>{day_words(day)}</strong>
              } else {
                "Choose a day."
              }
            </p>
          </fieldset>
        } else {
          <p class="alert warning" role="status">
            if batches.size > 1 {
              "These batches have no day in common within a year. Please pick their dates separately."
            } else {
              "There's no day for this move within a year. Please contact a coordinator."
            }
          </p>
        }
      } else {
        <div class="skeleton day-picker"></div>
      }
      <footer>
        if @current is not none {
          <button
            type="button"
            class="ghost danger at-start"
            on.click={
              await Server.dates.cancel(@seen)
              on.close()
            }
          >
            "Cancel the move"
          </button>
        }
        <button type="button" on.click={on.close()}>"Close"</button>
        <button class="primary" disabled={@picked is none}>"Schedule"</button>
      </footer>
    </form>
  </FormDialog>
}

fn agrees_to_lock(batches: [Batch]) -> Bool {
  await dialog.confirm(
    "Move {describe_batches(batches)} today?",
    "Picking today locks a batch at once. You can then change nothing in it but names, and only a coordinator can call off its move.",
    accept: "Schedule and lock",
    decline: "Go back",
  )
}
