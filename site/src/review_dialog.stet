// Where a coordinator accepts or rejects paperwork.
import calls { Seen }
import locale
import text_search
import widgets/combobox
import widgets/toasts
import ../../share/numbers { Paperwork }
import ../../share/phones
import ../../share/switchover { Number }
import ../../src/reviews { Submission }
import ./layout { Field }
import ./parts { FormButtons, FormDialog, PaperworkFacts, day_words, describe }

pub type Verdict = accept | reject

// The submissions are as they were when the dialog opened, and the server checks that they still
// are.
pub data Decision { verdict: Verdict, submissions: List<Submission> }

pub view ReviewButtons(number: Number, on.decide: Verdict) {
  <div class="row actions">
    if number.review is not :accepted(_) {
      <button class="small" aria-label="Accept {number.name()}" on.click={on.decide(:accept)}>
        "Accept"
      </button>
    }
    if number.review is not :rejected(_) {
      <button class="small" aria-label="Reject {number.name()}" on.click={on.decide(:reject)}>
        "Reject"
      </button>
    }
  </div>
}

pub view ReviewDialog(decision: Decision, on.done, on.close) {
  live numbers = decision.submissions.map(submission => submission.number)

  // allow(unchecked-edit): no refresh changes this copy from when the dialog opened.
  live seen = Seen.of(decision.submissions)
  live subject = describe(@numbers)

  fn finish(outcome: Str) {
    toasts.show("{outcome} {@subject}.", kind: :success)
    on.done()
    on.close()
  }

  match decision.verdict {
    :accept => <FormDialog title="Accept {@subject}?" on.close={on.close()}>
      <form
        on.submit={
          await Server.reviews.accept(@seen, form)
          finish("Accepted")
        }
      >
        <AcceptFields numbers={@numbers} on.cancel={on.close()}/>
      </form>
    </FormDialog>
    :reject => <FormDialog title="Reject {@subject}?" on.close={on.close()}>
      <form
        on.submit={
          await Server.reviews.reject(@seen, form)
          finish("Rejected")
        }
      >
        <SharedPaperwork all={@numbers.map(number => number.paperwork)}/>
        if @numbers.filter_map(number => number.timing.day()).first() is some(day) {
          <p class="alert warning">"This cancels its batch's move on {day_words(day)}."</p>
        }
        <ReasonField/>
        <FormButtons accept="Reject paperwork" is_destructive={true} on.cancel={on.close()}/>
      </form>
    </FormDialog>
  }
}

// Nothing can be accepted until it's known whether another business lists it.
view AcceptFields(numbers: List<Number>, on.cancel) {
  live contested = Server.reviews.contested(numbers.map(number => number.phone))

  if @contested.failure is some(error) { <p class="alert danger">{error.message}</p> }
  if @contested is some(found) and not found.is_empty() {
    <p class="alert warning rivals" tabindex="0">
      "More than one customer lists {locale.list(found.map(phone => phones.show(phone)))}. Check whose {if found.size == 1 { "it" } else { "each" }} is."
    </p>
  }
  <SharedPaperwork all={numbers.map(number => number.paperwork)}/>
  <Field label="Note for the customer (optional)" name="note" autofocus/>
  <FormButtons accept="Accept paperwork" is_ready={@contested is not none} on.cancel={on.cancel()}/>
}

// Numbers on one bill have the same paperwork, which is shown once.
view SharedPaperwork(all: List<Paperwork>) {
  for i, paperwork in all if all.find(paperwork) == i key i {
    <PaperworkFacts paperwork={paperwork}/>
  }
}

const usual_reasons: List<Text> = [
  "The name doesn't match the current provider's bill.",
  "The account number is wrong.",
  "The number isn't on that account.",
  "The current provider has a lock on the account. Ask them to lift it.",
]

view ReasonField() {
  var reason = ""

  <div class="picker">
    <label for="reason">"Reason, which the customer will see"</label>
    <combobox.Combobox
      id="reason"
      name="reason"
      text={@reason}
      options={usual_reasons.filter(usual => text_search.contains(usual, @reason))}
      placeholder="Type one, or press ↓ for the usual ones"
      no_options=""
      on.input={@reason = value}
      on.pick={@reason = value}
      autofocus
    >
      view row(usual) { "{usual}" }
    </combobox.Combobox>
  </div>
}
