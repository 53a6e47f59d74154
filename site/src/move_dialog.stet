// Where a coordinator records that batches have moved, or calls off their move.
import calls { Seen }
import time { Date }
import widgets/toasts
import ../../share/switchover { Batch, Outline }
import ../../src/moves
import ./batch_parts { MovingNumbers, describe_batches }
import ./layout { Field }
import ./parts { FormButtons, FormDialog }

pub type Outcome = moved | called_off

// The batches are as they were when the dialog opened, and the server checks that they still are.
pub data Report { outcome: Outcome, business_id: Text, batches: List<Batch> }

pub view MoveButtons(batch: Batch, is_due: Bool, on.report: Outcome) {
  <div class="row actions">
    if is_due {
      <button
        class="small primary"
        aria-label="Record move for {batch.name()}"
        on.click={on.report(:moved)}
      >
        "Record move"
      </button>
    }
    <button class="small" aria-label="Call off {batch.name()}" on.click={on.report(:called_off)}>
      "Call off"
    </button>
  </div>
}

pub view ReportDialog(report: Report, today: Date, on.close) {
  // allow(unchecked-edit): no refresh changes this copy from when the dialog opened.
  live seen = Seen.of(report.batches.map(batch => batch.outline()))

  match report.outcome {
    :moved => <MoveDialog report={report} seen={@seen} today={today} on.close={on.close()}/>
    :called_off => <CallOffDialog report={report} seen={@seen} on.close={on.close()}/>
  }
}

view MoveDialog(report: Report, seen: Seen<List<Outline>>, today: Date, on.close) {
  live planned = report.batches.first()?.timing.day()

  <FormDialog title="Record the move of {describe_batches(report.batches)}" on.close={on.close()}>
    <form
      on.submit={
        await Server.moves.record(report.business_id, seen, form)
        toasts.show("The move is recorded.", kind: :success)
        on.close()
      }
    >
      <MovingNumbers batches={report.batches}/>
      <Field
        label="Moved on"
        name="day"
        type="date"
        value={@planned}
        min={@planned}
        max={today}
        required
      />
      <p class="muted">"Check that every one of these has moved. This can't be undone."</p>
      <FormButtons accept="Record the move" on.cancel={on.close()}/>
    </form>
  </FormDialog>
}

view CallOffDialog(report: Report, seen: Seen<List<Outline>>, on.close) {
  <FormDialog
    title="Call off the move of {describe_batches(report.batches)}?"
    on.close={on.close()}
  >
    <form
      on.submit={
        await Server.moves.call_off(report.business_id, seen, form)
        toasts.show("The move is called off. The customer can pick another date.")
        on.close()
      }
    >
      <MovingNumbers batches={report.batches}/>
      <Field label="Reason, which the customer will see" name="reason" required autofocus/>
      <FormButtons accept="Call off the move" is_destructive={true} on.cancel={on.close()}/>
    </form>
  </FormDialog>
}
