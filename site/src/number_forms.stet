// The forms in which a customer adds numbers and changes them.
import calls { Seen }
import editing { Draft }
import icons { Icon }
import widgets/toasts
import ../../share/direction { isolated }
import ../../share/numbers { Paperwork }
import ../../share/phones { Phone }
import ../../share/switchover { Number, Switchover }
import ../../src/listing
import ./layout { Field }
import ./parts { FormButtons, FormDialog, describe }

pub view AddNumbersButton(...button) {<button ...><Icon name={icons.plus}/>"Add numbers"</button>}

pub view AddNumbersDialog(business: Switchover, on.close) {
  // Most of a business's numbers are on one bill, so the form starts from the latest. This is a
  // var since a field follows its default until it's typed in, and a later one would mix two bills.
  var suggested = business.numbers()
    .max_by(number => number.sent_at)
    .map(number => Paperwork { ..number.paperwork, note: "" })

  <FormDialog title="Add numbers" on.close={on.close()}>
    <form
      on.submit={
        // allow(unchecked-edit): the fields only suggest paperwork, and this replaces nothing.
        count = await Server.listing.add(form)
        toasts.show("{count.with_noun("number", "numbers")} sent for review.", kind: :success)
        on.close()
      }
    >
      <div>
        <label>
          "Numbers, one on each line"
          <textarea
            name="list"
            rows="4"
            placeholder={"415 555 0100, Main line\n415 555 0101, Fax"}
            required
            autofocus
          ></textarea>
        </label>
        <small class="muted">
          "Put a name after a comma, or paste two columns from a spreadsheet."
        </small>
      </div>
      <PaperworkFields usual={@suggested}/>
      <FormButtons accept="Send for review" on.cancel={on.close()}/>
    </form>
  </FormDialog>
}

// The numbers are as they were when the dialog opened, and the server checks that they still are.
pub view PaperworkDialog(chosen: List<Number>, on.done, on.close) {
  <FormDialog title="Paperwork for {describe(chosen)}" on.close={on.close()}>
    <form
      on.submit={
        // allow(unchecked-edit): no refresh changes this copy from when the dialog opened.
        await Server.listing.resend(Seen.of(chosen), form)
        on.done()
        on.close()
      }
    >
      if chosen.first()?.review is some(:rejected(reason)) {
        <p class="alert danger">"Rejected: {isolated(reason)}"</p>
      }
      if chosen.any(number => chosen.first()?.paperwork != number.paperwork) {
        <p class="alert warning">
          "Their paperwork differs now. This replaces it for all of them."
        </p>
      }
      if chosen.any(number => number.timing is :scheduled(_)) {
        <p class="alert warning">
          "Changed paperwork needs another review, which cancels its batch's date."
        </p>
      }
      <PaperworkFields usual={chosen.first()?.paperwork}/>
      <FormButtons accept="Send for review" on.cancel={on.close()}/>
    </form>
  </FormDialog>
}

view PaperworkFields(usual: Paperwork?) {
  <fieldset class="paperwork-fields">
    <legend>"Paperwork, exactly as it is on the current bill"</legend>
    <Field label="Current provider" name="provider" value={usual?.provider else ""} required/>
    <Field label="Account number" name="account" value={usual?.account else ""} required/>
    <Field label="Name on the bill" name="holder" value={usual?.holder else ""} required/>
    <Field label="Note for the coordinator (optional)" name="note" value={usual?.note else ""}/>
  </fieldset>
}

pub view RenameDialog(number: Number, on.close) {
  var draft = Draft.of(number.label)

  <FormDialog title="Rename {number.full_name()}" on.close={on.close()}>
    <form
      edits={edit @draft}
      key={number.phone}
      on.submit={
        await Server.listing.rename(number.phone, form)
        on.close()
      }
    >
      <Field label="Name" value={edit @draft} autofocus/>
      <FormButtons accept="Save" on.cancel={on.close()}/>
    </form>
  </FormDialog>
}

// The number is as it was when the dialog opened, and the server checks that it still is.
pub view CorrectionDialog(wrong: Number, on.replace: Phone, on.close) {
  <FormDialog title="Correct {wrong.full_name()}" on.close={on.close()}>
    <form
      key={wrong.phone}
      on.submit={
        // allow(unchecked-edit): no refresh changes this copy from when the dialog opened.
        right = await Server.listing.correct(Seen.of(wrong), form)
        if right != wrong.phone {
          toasts.show("Corrected to {phones.show(right)}, and sent for review.", kind: :success)
          on.replace(right)
        }

        on.close()
      }
    >
      if wrong.review is :accepted(_) {
        <p class="alert warning">
          if wrong.timing is :scheduled(_) {
            "A corrected number needs another review, which cancels its batch's date."
          } else {
            "A corrected number needs another review."
          }
        </p>
      }
      <Field
        label="The right number"
        name="number"
        type="tel"
        value={phones.show(wrong.phone)}
        autocomplete="off"
        required
        autofocus
      />
      <p class="muted">"It keeps its name, its paperwork and all of its links."</p>
      <FormButtons accept="Correct it" on.cancel={on.close()}/>
    </form>
  </FormDialog>
}
