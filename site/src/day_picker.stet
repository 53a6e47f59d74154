// Shows a month at a time, and says why a day can't be picked. Its keys are those of the date
// picker in the W3C's ARIA Authoring Practices Guide.
import icons { Icon }
import locale
import time { Date, YearMonth }
import ../../src/dates { Choice }

// `choices` has every day from today on, in order, and `start` is the first that can be picked.
pub view DayPicker(choices: List<Choice>, start: Date, edit picked: Date?) {
  // The day that the keys are on, which decides the month.
  var wanted = start
  live today = choices[0].day
  live last = choices[choices.size - 1].day
  live cursor = within(@wanted, @today, @last)
  live month = @cursor.year_month()

  task focus_the_start { Window.focus("day-{@cursor}") }

  fn go_to(day: Date?) { @wanted = within(day else return, @today, @last) }

  <div class="day-picker">
    <header>
      <button
        type="button"
        class="ghost icon"
        aria-label="Previous month"
        aria-disabled={@month == @today.year_month()}
        on.click={go_to(@cursor.plus_months(-1))}
      >
        <Icon name={icons.chevron_left}/>
      </button>
      <h3 id="shown-month" aria-live="polite">{locale.date(@cursor, :month_and_year)}</h3>
      <button
        type="button"
        class="ghost icon"
        aria-label="Next month"
        aria-disabled={@month == @last.year_month()}
        on.click={go_to(@cursor.plus_months(1))}
      >
        <Icon name={icons.chevron_right}/>
      </button>
    </header>
    <div
      role="grid"
      aria-labelledby="shown-month"
      on.keydown={
        if event.alt or event.ctrl or event.meta { return }
        go_to(after_key(@cursor, event.key) else return)
        event.prevent_default()
        Window.focus("day-{@cursor}")
      }
    >
      <div role="row">
        for column in 0..7 {
          <span role="columnheader">{locale.weekday_name(weekday_in(column), short: true)}</span>
        }
      </div>
      for row, week in weeks_of(@month) key row {
        <div role="row">
          for column, cell in week key column {
            <span role="gridcell">
              if cell is some(day) {
                <DayButton
                  day={day}
                  refusal={refusal_of(day, choices)}
                  id="day-{day}"
                  tabindex={if day == @cursor { 0 } else { -1 }}
                  disabled={not (@today <= day <= @last)}
                  aria-current={if day == @today { "date" }}
                  aria-pressed={day == @picked}
                  on.click={
                    go_to(day)
                    if refusal_of(day, choices) is none { @picked = day }
                  }
                />
              }
            </span>
          }
        </div>
      }
    </div>
  </div>
}

// A day that's refused can still have the focus, so that a screen reader says why.
view DayButton(day: Date, refusal: Text?, ...button) {
  live words = locale.date(day, :full)

  <button
    type="button"
    class="plain"
    aria-label={if refusal is some(reason) { "{@words}, {reason}" } else { @words }}
    aria-disabled={refusal is not none}
    ...
  >
    <span>"{day.day}"</span>
    if refusal is some(reason) { <small>{reason}</small> }
  </button>
}

fn refusal_of(day: Date, choices: [Choice]) -> Text? {
  at = time.days_between(choices[0].day, day)
  if at < 0 { return "past" }
  choice = choices.get(at) else return "too far"
  choice.obstacle.map(obstacle => Text(obstacle.words))
}

fn within(day: Date, first: Date, last: Date) -> Date {
  if day < first { first } else if day > last { last } else { day }
}

// Returns none if the key doesn't move.
fn after_key(day: Date, key: Str) -> Date? {
  match key {
    "ArrowLeft" => day.plus_days(-1)
    "ArrowRight" => day.plus_days(1)
    "ArrowUp" => day.plus_days(-7)
    "ArrowDown" => day.plus_days(7)
    "Home" => day.plus_days(-column_of(day))
    "End" => day.plus_days(6 - column_of(day))
    "PageUp" => day.plus_months(-1)
    "PageDown" => day.plus_months(1)
    else => none
  }
}

// A week starts on whichever day is usual for the reader.
fn column_of(day: Date) -> Int { (day.weekday() - locale.first_weekday()).floor_mod(7) }

fn weekday_in(column: Int) -> locale.Weekday { (locale.first_weekday() - 1 + column) % 7 + 1 }

// Each has seven cells, which are none outside the month.
fn weeks_of(month: YearMonth) -> List<List<Date?>> {
  (skipped, length) = (column_of(month.first_day()), Int(month.last_day().day))
  List.filled_by((skipped + length).ceil_div(7), row => {
    List.filled_by(7, column => Date.of(month.year, month.month, 7 * row + column - skipped + 1))
  })
}
