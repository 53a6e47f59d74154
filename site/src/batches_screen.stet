// A business's first screen: how far along it is, and what each batch is waiting for.
import icons { Icon }
import time { Date }
import ../../share/direction { isolated }
import ../../share/phones
import ../../share/switchover { Batch, Number, Switchover }
import ../../src/businesses
import ../../src/calendar
import ./batch_parts { BatchDate, Holdup, Stage, rejected_first, stage_of }
import ./business_dialogs { BusinessDialog, OpenDialog }
import ./business_layout { BusinessLayout }
import ./number_forms { AddNumbersButton }
import ./parts { standing_of }

view BatchesScreen(id: Text) at "/businesses/{id}" in BusinessLayout {
  live business = await Server.businesses.get(id)
  live today = await Server.calendar.today()
  live total = @business.numbers().size
  live moved = count_numbers(@business, :moved)
  var opened: BusinessDialog? = none

  <title>{isolated(@business.name)}</title>
  <header>
    <hgroup>
      <h1>{isolated(@business.name)}</h1>
      if @total > 0 {
        <p>"{@moved} of {@total.with_noun("number", "numbers")} moved"</p>
      }
    </hgroup>
    if @business.is_mine {
      <div class="row">
        if @business.numbers().count(number => number.timing.is_changeable(@today)) >= 2 {
          <button on.click={@opened = :link(none)}><Icon name={icons.link}/>"Link numbers"</button>
        }
        <AddNumbersButton class={if @total == 0 { "primary" }} on.click={@opened = :add_numbers}/>
      </div>
    }
  </header>
  if @total == 0 {
    <FirstSteps is_mine={@business.is_mine}/>
  } else {
    <Progress business={@business}/>
    <div class="board">
      for stage in Stage.all {
        <StageColumn business={@business} stage={stage} today={@today} on.open={@opened = value}/>
      }
    </div>
  }
  <OpenDialog opened={edit @opened} business={@business} today={@today}/>
}

fn batches_at(business: Switchover, stage: Stage) -> List<Batch> {
  business.batches.filter(batch => stage_of(batch) == stage)
}

fn count_numbers(business: Switchover, stage: Stage) -> Int {
  business.batches.sum(batch => if stage_of(batch) == stage { batch.numbers.size } else { 0 })
}

view FirstSteps(is_mine: Bool) {
  if is_mine {
    <ol class="steps">
      <li class="card">
        <h2>"List your numbers"</h2>
        <p>"Add every one that's moving, with the details from your current bill."</p>
      </li>
      <li class="card">
        <h2>"Link them"</h2>
        <p>"Note which forward to which, or ring together. Those form a batch."</p>
      </li>
      <li class="card">
        <h2>"Pick a date"</h2>
        <p>"Once all of a batch's paperwork is accepted, choose the day that it moves."</p>
      </li>
    </ol>
  } else {
    <p class="empty">"No numbers have been listed yet."</p>
  }
}

view Progress(business: Switchover) {
  <div class="progress-bar" aria-hidden="true">
    for stage in Stage.all if count_numbers(business, stage) > 0 {
      <span class="stage-{stage.name}" style.flex-grow={count_numbers(business, stage)}></span>
    }
  </div>
}

const first_cards = 12

view StageColumn(business: Switchover, stage: Stage, today: Date, on.open: BusinessDialog) {
  live batches = batches_at(business, stage).sorted_by(batch => urgency(batch))
  var shows_all = false

  <section class="stage stage-{stage.name}" aria-label={stage.words}>
    <header>
      <h2>{stage.words}</h2>
      <small>{count_numbers(business, stage).with_noun("number", "numbers")}</small>
    </header>
    if @batches.is_empty() { <p class="muted wide-only">{stage.when_empty}</p> }
    if stage is :ready and business.is_mine and @batches.size > 1 {
      <button class="small" on.click={on.open(:date(@batches))}>"Pick one date for all"</button>
    }
    for i, batch in @batches if @shows_all or i < first_cards key batch.lead.phone {
      <BatchCard business={business} batch={batch} today={today} on.open={on.open(value)}/>
    }
    if @batches.size > first_cards and not @shows_all {
      <button class="small" on.click={@shows_all = true}>"Show all {@batches.size}"</button>
    }
  </section>
}

// The earliest date comes first, then what the customer has to fix, and then the largest batch.
fn urgency(batch: Batch) -> (Int, Bool, Int) {
  is_rejected = batch.holdups.any(number => number.review is :rejected(_))
  (batch.timing.day()?.day_number() else 0, not is_rejected, -batch.numbers.size)
}

const first_holdups = 3

view BatchCard(business: Switchover, batch: Batch, today: Date, on.open: BusinessDialog) {
  live address: Href = "/businesses/{business.id}/batches/{batch.lead.phone}"

  <article class="card batch">
    <h3><a href={@address}>{batch.name()}<Icon name={icons.chevron_right}/></a></h3>
    if batch.numbers.size > 1 {
      <Chips numbers={batch.numbers}/>
    } else if not batch.lead.label.is_blank() {
      <p class="digits">{phones.show(batch.lead.phone)}</p>
    }
    if not batch.holdups.is_empty() {
      if batch.numbers.size > 1 { <h4>"Held up by"</h4> }
      <ul class="holdups">
        for i, number in rejected_first(batch.holdups) if i < first_holdups {
          <Holdup
            number={number}
            is_mine={business.is_mine}
            is_named={batch.numbers.size > 1}
            on.open={on.open(value)}
          />
        }
      </ul>
      if batch.holdups.size > first_holdups {
        <a href={@address}>"See all {batch.holdups.size}"</a>
      }
    }
    <BatchDate business={business} batch={batch} today={today} on.open={on.open(value)}/>
  </article>
}

const first_chips = 8

view Chips(numbers: List<Number>) {
  <ul class="chips" aria-label="Numbers">
    for i, number in numbers if i < first_chips {
      <li class="dot {standing_of(number).name}">{number.name()}</li>
    }
    if numbers.size > first_chips { <li>"+{numbers.size - first_chips}"</li> }
  </ul>
}
