// Where an admin says on which days numbers move, with how much notice, and how many at most.
import editing { Draft }
import icons { Icon }
import locale
import widgets/toasts
import ../../share/calendars { Calendar, max_closed_dates }
import ../../src/calendar

pub view CalendarForm(saved: Calendar) {
  var draft = Draft.of(saved)

  <form
    class="card form-card calendar-form"
    edits={edit @draft}
    key={1}
    on.submit={
      await Server.calendar.set(form)
      toasts.show("The calendar has been saved.", kind: :success)
    }
  >
    <h2>"Calendar"</h2>
    <fieldset class="row">
      <legend>"Numbers move on"</legend>
      for weekday in calendars.always_open.weekdays {
        <label>
          <input type="checkbox" value={weekday} checked={edit @draft.weekdays}/>
          {locale.weekday_name(weekday, short: true)}
        </label>
      }
    </fieldset>
    <fieldset class="closed-dates">
      <legend>"Closed dates, such as holidays"</legend>
      <ul>
        for i, _ in @draft.closed key i {
          <li>
            <input type="date" aria-label="Closed date {i + 1}" value={edit @draft.closed[i]}/>
            <button
              type="button"
              class="ghost icon small"
              aria-label="Remove closed date {i + 1}"
              on.click={_ = @draft.closed.remove(i)}
            >
              <Icon name={icons.x}/>
            </button>
          </li>
        }
      </ul>
      if @draft.closed.size < max_closed_dates {
        <button type="button" class="small" on.click={_ = @draft.closed.add()}>
          <Icon name={icons.plus}/>"Add a closed date"
        </button>
      } else {
        <p class="muted">
          "Up to {max_closed_dates} dates can be closed. To add one, remove another."
        </p>
      }
    </fieldset>
    <div>
      <label>"Notice, in open days" <input inputmode="numeric" value={edit @draft.notice}/></label>
    </div>
    <div>
      <label>
        "Daily limit, in numbers"
        <input inputmode="numeric" placeholder="No limit" value={edit @draft.limit}/>
      </label>
    </div>
    <p class="muted">
      "A batch that's larger than the limit needs a day to itself. Dates that have been picked stay as they are, and Moves marks any day that's closed or over the limit."
    </p>
    <footer><button class="primary">"Save the calendar"</button></footer>
  </form>
}
