// The coordinators' agenda, which has every scheduled batch under its day.
import ../../share/direction { isolated }
import ../../share/phones
import ../../share/switchover { Batch }
import ../../src/calendar
import ../../src/moves { Booking, DayLoad }
import ./batch_parts { DueDate }
import ./layout { Shell }
import ./move_dialog { MoveButtons, Outcome, Report, ReportDialog }

view MovesScreen(skip: Size = 0) at "/moves" in Shell {
  live agenda = await Server.moves.agenda(skip)
  live today = await Server.calendar.today()
  live total = @agenda.numbers_by_day.sum(((_, count)) => count)
  live due = @agenda.numbers_by_day.sum(((day, count)) => if day <= @today { count } else { 0 })
  var report: Report? = none

  <title>"Moves"</title>
  <header>
    <hgroup>
      <h1>"Moves"</h1>
      <p>
        "{@due.with_noun("number is", "numbers are")} due"
        if @total > @due { ", and {@total - @due} more to come" }
        "."
      </p>
    </hgroup>
  </header>
  if @total == 0 {
    <p class="empty">
      "Nothing is scheduled. A batch appears here when its customer picks a date."
    </p>
  }
  for listed in @agenda.days {
    day = listed.day
    <section class="agenda-day">
      <header><h2><DueDate day={day} today={@today}/></h2><Load listed={listed}/></header>
      for booking in @agenda.bookings if booking.day == day key booking.business_id {
        <BookingCard booking={booking} is_due={day <= @today} on.report={@report = value}/>
      }
    </section>
  }
  <nav class="row" aria-label="Pages">
    if skip > 0 { <a href="/moves">"Earliest moves"</a> }
    if @agenda.next is some(next) { <a href="/moves?skip={next}" class="end">"Later moves"</a> }
  </nav>
  if @report is some(report) {
    <ReportDialog report={report} today={@today} on.close={@report = none}/>
  }
}

view Load(listed: DayLoad) {
  <p class="row day-load">
    if listed.is_closed { <span class="badge danger">"Closed"</span> }
    if listed.is_over_limit { <span class="badge danger">"Over the limit"</span> }
    <span class="muted">
      {listed.load.with_noun("number", "numbers")}
      if listed.limit is some(limit) { ", against a limit of {limit.with_commas()}" }
    </span>
  </p>
}

view BookingCard(booking: Booking, is_due: Bool, on.report: Report) {
  fn report(outcome: Outcome, batches: List<Batch>) {
    on.report(Report { outcome, business_id: booking.business_id, batches })
  }

  <article class="card booking">
    <header>
      <h3><a href="/businesses/{booking.business_id}">{isolated(booking.business)}</a></h3>
      if is_due and booking.batches.size > 1 {
        <button
          class="small"
          aria-label="Record all for {isolated(booking.business)}"
          on.click={report(:moved, booking.batches)}
        >
          "Record all"
        </button>
      }
    </header>
    <ul class="list">
      for batch in booking.batches key batch.lead.phone {
        <li>
          <div>
            <a href="/businesses/{booking.business_id}/batches/{batch.lead.phone}">
              {batch.name()}
            </a>
            <small>
              for i, number in batch.numbers {
                dot = if i < batch.numbers.size - 1 { " ·" } else { "" }
                <span class="digits">"{phones.show(number.phone)}{dot}"</span>
                " "
              }
            </small>
          </div>
          <MoveButtons batch={batch} is_due={is_due} on.report={report(value, [batch])}/>
        </li>
      }
    </ul>
  </article>
}
