// One batch in full. Its address can name any of its numbers, so it outlasts joins and splits.
import icons { Icon }
import router
import time { Date }
import widgets/dialog
import ../../share/direction { isolated }
import ../../share/links { Link }
import ../../share/phones { Phone }
import ../../share/switchover { Batch, Number, Switchover }
import ../../src/businesses
import ../../src/calendar
import ../../src/linking
import ../../src/reviews { Submission }
import ./batch_parts { BatchDate, Holdup, rejected_first, stage_of }
import ./business_dialogs { BusinessDialog, OpenDialog }
import ./business_layout { BusinessLayout }
import ./call_map { CallMap }
import ./number_menu { NumberMenu }
import ./parts { NumberName, StandingBadge, standing_of }
import ./review_dialog { Decision, ReviewButtons }

view BatchScreen(id: Text, phone: Phone) at "/businesses/{id}/batches/{phone}" in BusinessLayout {
  live business = await Server.businesses.get(id)
  live today = await Server.calendar.today()
  var opened: BusinessDialog? = none

  // If the address names the number that was corrected, it has to follow.
  fn follow(wrong: Phone, right: Phone) {
    if wrong == phone { router.replace("/businesses/{id}/batches/{right}") }
  }

  <a class="back" href="/businesses/{id}"><Icon name={icons.arrow_left}/>"All batches"</a>
  if @business.batches.first_where(batch => batch.number(phone) is not none) is some(batch) {
    <title>"{batch.name()} · {isolated(@business.name)}"</title>
    <Summary business={@business} batch={batch} today={@today} on.open={@opened = value}/>
    if not batch.links.is_empty() { <CallMap batch={batch}/> }
    <div class="columns">
      <section class="wide">
        <h2>"Numbers"</h2>
        <ul class="list numbers">
          for number in batch.numbers {
            <NumberRow
              business={@business}
              number={number}
              today={@today}
              on.open={@opened = value}
            />
          }
        </ul>
      </section>
      <LinkList
        batch={batch}
        may_change={@business.is_mine and batch.timing.is_changeable(@today)}
        on.add={@opened = :link(batch.number(phone))}
      />
    </div>
  } else {
    <h1>"{phones.show(phone)} isn't on the list"</h1>
  }
  <OpenDialog
    opened={edit @opened}
    business={@business}
    today={@today}
    on.correct={follow(value.0, value.1)}
  />
}

const first_holdups = 6

view Summary(business: Switchover, batch: Batch, today: Date, on.open: BusinessDialog) {
  live stage = stage_of(batch)
  var shows_all = false

  <header class="batch-header">
    <h1>{batch.name()} " " <span class="badge {@stage.tone}">{@stage.words}</span></h1>
    <BatchDate business={business} batch={batch} today={today} on.open={on.open(value)}/>
  </header>
  if not batch.holdups.is_empty() {
    <div class="stack blockers">
      <h2>"Held up by"</h2>
      <ul class="holdups side-by-side">
        for i, number in rejected_first(batch.holdups) if @shows_all or i < first_holdups {
          <Holdup number={number} is_mine={business.is_mine} on.open={on.open(value)}/>
        }
      </ul>
      if batch.holdups.size > first_holdups and not @shows_all {
        <button class="small" on.click={@shows_all = true}>"Show all {batch.holdups.size}"</button>
      }
    </div>
  }
}

view NumberRow(business: Switchover, number: Number, today: Date, on.open: BusinessDialog) {
  live paperwork = number.paperwork
  live submissions = [Submission { business_id: business.id, number }]

  <li>
    <div>
      <NumberName number={number}/>
      <small>
        "{isolated(@paperwork.holder)} · {isolated(@paperwork.provider)} · {isolated(@paperwork.account)}"
      </small>
      if not @paperwork.note.is_blank() {
        <small>"Customer's note: {isolated(@paperwork.note)}"</small>
      }
      if number.review is :accepted(note) and not note.is_blank() {
        <small>"Coordinator's note: {isolated(note)}"</small>
      }
    </div>
    <StandingBadge standing={standing_of(number)}/>
    if not number.timing.has_moved() {
      if business.is_mine {
        <NumberMenu number={number} today={today} on.open={on.open(value)}/>
      } else {
        <ReviewButtons
          number={number}
          on.decide={on.open(:review(Decision { verdict: value, submissions: @submissions }))}
        />
      }
    }
  </li>
}

view LinkList(batch: Batch, may_change: Bool, on.add) {
  <section>
    <header>
      <h2>"Links"</h2>
      if may_change {
        <button class="small" on.click={on.add()}><Icon name={icons.link}/>"Add a link"</button>
      }
    </header>
    if batch.links.is_empty() {
      <p class="muted">"This number isn't linked to any other, so it moves by itself."</p>
    }
    <ul class="list links">
      for link in batch.links key (link.from, link.kind.name, link.to) {
        <LinkRow link={link} words={batch.words_for(link)} may_remove={may_change}/>
      }
    </ul>
  </section>
}

view LinkRow(link: Link, words: Text, may_remove: Bool) {
  action remove() {
    skip if running

    detail = "If nothing else joins these numbers, they can then move on different days. Only remove it if calls no longer pass between them."
    if await dialog.confirm(
      "Remove “{words}”?",
      detail,
      accept: "Remove link",
      is_destructive: true,
    ) {
      await Server.linking.remove(link)
    }
  }

  <li>
    <div>{words}</div>
    if may_remove {
      <button class="ghost icon small" aria-label="Remove {words}" on.click={remove()}>
        <Icon name={icons.x}/>
      </button>
    }
  </li>
}
