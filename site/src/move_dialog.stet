// Where a coordinator records that batches have moved.
import calls { Seen }
import time { Date }
import widgets/toasts
import ../../share/switchover { Batch }
import ../../src/moves
import ./batch_parts { MovingNumbers, describe_batches }
import ./layout { Field }
import ./parts { FormButtons, FormDialog }

// The batches are as they were when the dialog opened, and the server checks that they still are.
pub view MoveDialog(business_id: Text, batches: List<Batch>, today: Date, on.close) {
  live planned = batches.first()?.timing.day()

  <FormDialog title="Record the move of {describe_batches(batches)}" on.close={on.close()}>
    <form
      on.submit={
        await Server.moves.record(business_id, Seen.of(batches.map(batch => batch.outline())), form)
        toasts.show("The move is recorded.", kind: :success)
        on.close()
      }
    >
      <MovingNumbers batches={batches}/>
      <Field
        label="Moved on"
        name="day"
        type="date"
        value={@planned}
        min={@planned}
        max={today}
        required
      />
      <p class="muted">"Check that every one of these has moved. This can't be undone."</p>
      <FormButtons accept="Record the move" on.cancel={on.close()}/>
    </form>
  </FormDialog>
}
