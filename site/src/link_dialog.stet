// Where a customer notes that two numbers depend on each other.
import calls { Seen }
import locale
import text_search
import time { Date }
import widgets/combobox
import widgets/dialog
import widgets/toasts
import ../../share/links { Link, LinkKind }
import ../../share/switchover { Number }
import ../../src/linking { Effect }
import ./number_search
import ./parts { FormButtons, FormDialog, day_words, describe }

pub view LinkDialog(numbers: List<Number>, from: Number?, today: Date, on.close) {
  live linkable = numbers.filter(number => number.timing.is_changeable(today))

  action add(link: Link) {
    skip if running

    effect = await Server.linking.effect(link)
    if not await agrees_to(effect) { return }

    // allow(unchecked-edit): this is the effect that the customer has just agreed to.
    await Server.linking.add(link, Seen.of(effect))
    toasts.show("Linked. They'll move on the same day.", kind: :success)
    await on.close()
  }

  <FormDialog title="Link two numbers" on.close={on.close()}>
    <form on.submit={add(form)}>
      <NumberPicker label="This number" name="from" numbers={@linkable} initial={from}/>
      <fieldset class="row" aria-label="How they're linked">
        for kind in LinkKind.all {
          <label>
            <input type="radio" name="kind" value={kind} checked={kind is :forwards}/>{kind.words}
          </label>
        }
      </fieldset>
      <NumberPicker label="That number" name="to" numbers={@linkable} initial={none}/>
      <p class="muted">
        "Linked numbers join one batch, and move on the same day."
        if numbers.any(number => number.timing.is_locked(today)) {
          " Those whose day has come are locked, so they aren't offered."
        }
      </p>
      <FormButtons accept="Add link" on.cancel={on.close()}/>
    </form>
  </FormDialog>
}

fn agrees_to(effect: Effect) -> Bool {
  match effect {
    :harmless => true
    :joins_date(day, joining) => await dialog.confirm(
      "Move {describe(joining)} on {day_words(day)} too?",
      "The other batch already has that date, and linked numbers move together.",
      accept: "Link and share the date",
      decline: "Go back",
    )
    :cannot_join(day, joining, obstacle) => await agrees_to_cancel(
      [day],
      "That day is {obstacle.words}, so {describe(joining)} can't join it. You can pick a new date for the joined batch straight away.",
    )
    :cancels_dates(days, holdups) => await agrees_to_cancel(days, why_canceled(holdups))
  }
}

fn agrees_to_cancel(days: [Date], why: Str) -> Bool {
  await dialog.confirm(
    "Cancel the move on {locale.list(days.map(day => day_words(day)))}?",
    why,
    accept: "Link and cancel",
    decline: "Go back",
    is_destructive: true,
  )
}

fn why_canceled(holdups: [Number]) -> Text {
  if not holdups.is_empty() {
    return "The joined batch would be held up by {describe(holdups)}. You can pick a date again once all of it is accepted."
  }

  "Linked numbers can't move on different days. You can pick a new date for the joined batch straight away."
}

view NumberPicker(label: Str, name: HtmlName, numbers: List<Number>, initial: Number?) {
  var typed = ""
  live matches = numbers.filter(number => {
    text_search.contains("{number.full_name()} {number.phone}", @typed)
      or number_search.finds(@typed, number.phone)
  })

  <div class="picker">
    <label for="pick-{name}">{label}</label>
    <combobox.SearchableSelect
      id="pick-{name}"
      name={name}
      options={@matches[..min(100, @matches.size)].map(number => option_for(number))}
      initial={initial.map(number => option_for(number))}
      mode={:auto_highlight}
      not_an_option="Choose one of your numbers."
      placeholder="Search by name or digits"
      on.search={@typed = value}
      required
    />
  </div>
}

fn option_for(number: Number) -> combobox.Option {
  combobox.Option { value: "{number.phone}", label: number.full_name() }
}
