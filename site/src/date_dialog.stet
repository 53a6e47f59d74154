// Where a customer picks a date, changes it or cancels it.
import calls { Seen }
import time { Date }
import widgets/toasts
import ../../share/switchover { Batch }
import ../../src/dates
import ./batch_parts { MovingNumbers, describe_batches }
import ./layout { Field }
import ./parts { FormDialog }

// The batches are as they were when the dialog opened, and the server checks that they still are.
pub view DateDialog(batches: List<Batch>, today: Date, on.close) {
  // allow(unchecked-edit): no refresh changes this copy from when the dialog opened.
  live seen = Seen.of(batches.map(batch => batch.outline()))
  live current = batches.first()?.timing.day()

  <FormDialog title="Pick a date for {describe_batches(batches)}" on.close={on.close()}>
    <form
      on.submit={
        await Server.dates.pick(@seen, form)
        toasts.show("The move is scheduled.", kind: :success)
        on.close()
      }
    >
      <MovingNumbers batches={batches}/>
      <Field
        label="Move on"
        name="day"
        type="date"
        value={@current}
        min={today}
        required
        autofocus
      />
      <footer>
        if @current is not none {
          <button
            type="button"
            class="ghost danger at-start"
            on.click={
              await Server.dates.cancel(@seen)
              on.close()
            }
          >
            "Cancel the move"
          </button>
        }
        <button type="button" on.click={on.close()}>"Close"</button>
        <button class="primary">"Schedule"</button>
      </footer>
    </form>
  </FormDialog>
}
