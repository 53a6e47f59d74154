// Where a coordinator records that batches have moved, or calls off their move.
import calls { Seen }
import time { Date }
import widgets/toasts
import ../../share/switchover { Batch }
import ../../src/moves
import ./batch_parts { MovingNumbers, describe_batches }
import ./layout { Field }
import ./parts { FormButtons, FormDialog }

pub type Outcome = moved | called_off

// The batches are as they were when the dialog opened, and the server checks that they still are.
pub data Report { outcome: Outcome, business_id: Text, batches: List<Batch> }

pub view MoveButtons(batch: Batch, is_due: Bool, on.report: Outcome) {
  <div class="row actions">
    if is_due {
      <button class="small primary" aria-label="Record move for {batch.name()}" on.click={on.report(:moved)}>"Record move"</button>
    }
    <button class="small ghost" aria-label="Call off {batch.name()}" on.click={on.report(:called_off)}>"Call off"</button>
  </div>
}

pub view ReportDialog(report: Report, today: Date, on.close) {
  Report { outcome, business_id, batches } = report
  match outcome {
    :moved => <MoveDialog business_id={business_id} batches={batches} today={today} on.close={on.close()}/>
    :called_off => <CallOffDialog business_id={business_id} batches={batches} on.close={on.close()}/>
  }
}

view MoveDialog(business_id: Text, batches: List<Batch>, today: Date, on.close) {
  live planned = batches.first()?.timing.day()

  <FormDialog title="Record the move of {describe_batches(batches)}" on.close={on.close()}>
    <form
      on.submit={
        await Server.moves.record(business_id, Seen.of(batches.map(batch => batch.outline())), form)
        toasts.show("The move is recorded.", kind: :success)
        on.close()
      }
    >
      <MovingNumbers batches={batches}/>
      <Field
        label="Moved on"
        name="day"
        type="date"
        value={@planned}
        min={@planned}
        max={today}
        required
      />
      <p class="muted">"Check that every one of these has moved. This can't be undone."</p>
      <FormButtons accept="Record the move" on.cancel={on.close()}/>
    </form>
  </FormDialog>
}

view CallOffDialog(business_id: Text, batches: List<Batch>, on.close) {
  <FormDialog title="Call off the move of {describe_batches(batches)}?" on.close={on.close()}>
    <form
      on.submit={
        await Server.moves.call_off(business_id, Seen.of(batches.map(batch => batch.outline())), form)
        toasts.show("The move is called off. The customer can pick another date.")
        on.close()
      }
    >
      <MovingNumbers batches={batches}/>
      <Field label="Reason, which the customer will see" name="reason" required autofocus/>
      <FormButtons accept="Call off the move" is_destructive={true} on.cancel={on.close()}/>
    </form>
  </FormDialog>
}
