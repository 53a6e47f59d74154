// What's said about a batch, on its card and on its own screen.
import icons { Icon }
import locale
import time { Date }
import ../../share/direction { isolated }
import ../../share/switchover { Batch, Number, Switchover }
import ./business_dialogs { BusinessDialog }
import ./move_dialog { MoveButtons }
import ./parts { NumberName, day_words, standing_of }

pub table Stage | words: Str         | tone: Literal | when_empty: Str {
  held_up       | "Held up"          | "warning"     | "Nothing is held up."
  ready         | "Ready for a date" | "success"     | "A batch is ready once all its numbers are accepted."
  scheduled     | "Scheduled"        | "primary"     | "No move is coming up."
  moved         | "Moved"            | "done"        | "Nothing has moved yet."
}

pub fn stage_of(batch: Batch) -> Stage {
  match batch.timing {
    :moved(_) => :moved
    :scheduled(_) => :scheduled
    :unscheduled => if batch.holdups.is_empty() { :ready } else { :held_up }
  }
}

// Those that the customer has to act on come first.
pub fn rejected_first(numbers: [Number]) -> List<Number> {
  numbers.sorted_by(number => number.review is not :rejected(_))
}

pub view Holdup(number: Number, is_mine: Bool, is_named: Bool = true, on.open: BusinessDialog) {
  <li class="holdup {standing_of(number).name}">
    if number.review is :rejected(reason) {
      <Icon name={icons.circle_x}/>
      <div>
        if is_named { <NumberName number={number}/> }
        <p>"Rejected: {isolated(reason)}"</p>
      </div>
      if is_mine {
        <button
          class="small"
          aria-label="Fix {number.name()}"
          on.click={on.open(:paperwork([number]))}
        >
          "Fix"
        </button>
      }
    } else {
      <Icon name={icons.hourglass}/>
      <div>
        if is_named { <NumberName number={number}/> }
        <p>"Waiting for the coordinator's review"</p>
      </div>
    }
  </li>
}

// Names one batch, and counts several.
pub fn describe_batches(batches: [Batch]) -> Text {
  if batches is [only] { only.name() } else { batches.size.with_noun("batch", "batches") }
}

pub view MovingNumbers(batches: List<Batch>) {
  <ul class="moving" aria-label="Numbers that move" tabindex="0">
    for number in batches.flat_map(batch => batch.numbers) {
      <li><NumberName number={number}/></li>
    }
  </ul>
}

// A batch's date, and the button for whatever this person can do about it next.
pub view BatchDate(business: Switchover, batch: Batch, today: Date, on.open: BusinessDialog) {
  <div class="batch-date">
    match batch.timing {
      :moved(day) => <p><Icon name={icons.circle_check}/>"Moved on {day_words(day)}"</p>
      :scheduled(day) => <p>
        <Icon name={icons.calendar_check}/><DueDate day={day} today={today}/>
      </p>
      :unscheduled => if batch.canceled_day is some(day) {
        <p class="muted">
          <Icon name={icons.calendar_x}/>
          <a href="/businesses/{business.id}/history">
            "The move on {locale.date(day, :month_and_day)} was canceled"
          </a>
        </p>
      }
    }
    if business.is_mine and batch.timing.is_locked(today) {
      <p class="muted">
        <Icon name={icons.lock}/>
        "Locked, because its day has come. To change it, contact a coordinator."
      </p>
    } else if business.is_mine and stage_of(batch) is :ready | :scheduled {
      words = if batch.timing is :unscheduled { "Pick a date" } else { "Change date" }
      <button
        class="small"
        class.primary={batch.timing is :unscheduled}
        aria-label="{words} for {batch.name()}"
        on.click={on.open(:date([batch]))}
      >
        {words}
      </button>
    }
    if not business.is_mine and batch.timing is :scheduled(day) {
      <MoveButtons batch={batch} is_due={day <= today} on.report={on.open(:report(value, batch))}/>
    }
  </div>
}

pub view DueDate(day: Date, today: Date) {
  <span>
    <strong>{day_words(day)}</strong>
    " "
    match time.days_between(today, day) {
      0 => <span class="badge primary">"Today"</span>
      1 => <span class="muted">"tomorrow"</span>
      days if days > 1 => <span class="muted">"in {days} days"</span>
      else => <span class="badge danger">"Overdue"</span>
    }
  </span>
}
