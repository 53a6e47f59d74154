// The paperwork that waits for a coordinator, from every customer.
import fields
import extra/data_table { DataTable, Query }
import widgets/relative_time { RelativeTime }
import ../../share/direction { isolated }
import ../../share/phones
import ../../src/reviews { QueueItem, Submission }
import ./layout { Shell }
import ./number_search { echo_if_found }
import ./review_dialog { Decision, ReviewButtons, ReviewDialog, Verdict }
import ./selections { DropChangedRows }

// `business` has been through `isolated`, since a filter shows its values as they are.
data Row {
  submission: Submission,
  business: Text,
  digits: Text,
  search_echo: Text,
  holds_up: Int,
  is_contested: Bool,
}

Row is fields.Fields

fn Row.new(item: QueueItem, search: Str) -> Row {
  QueueItem { submission, business, holds_up, is_contested } = item
  Row {
    submission,
    business: isolated(business),
    digits: phones.show(submission.number.phone),
    search_echo: echo_if_found(search, submission.number.phone),
    holds_up,
    is_contested,
  }
}

fn Row.id(self) -> Text { "{@submission.business_id} {@digits}" }

const columns = [
  data_table.column("digits", "Number", also_shows: [
    "submission.number.label", "submission.number.phone", "search_echo",
  ]),
  data_table.column("business", "Customer", filter: true, cell_class: "wrap"),
  data_table.column(
    "submission.number.paperwork.holder",
    "Paperwork",
    cell_class: "wrap",
    also_shows: ["submission.number.paperwork.provider", "submission.number.paperwork.account"],
  ),
  data_table.column("holds_up", "Holds up"),
  data_table.column("submission.number.sent_at", "Sent"),
  data_table.actions_column("Decide", width: 170),
]

view QueueScreen(skip: Size = 0) at "/paperwork" in Shell {
  live queue = await Server.reviews.queue(skip)
  var query = Query {}
  live search = @query.search
  live table = data_table.table(
    @queue.items.map(item => Row(item, @search)),
    row => row.id(),
    columns,
    @query,
    default_sort: "submission.number.sent_at",
    selectable: true,
    on.query: @query = value,
  )
  var decision: Decision? = none

  fn decide(verdict: Verdict, rows: [Row]) {
    @decision = Decision { verdict, submissions: rows.map(row => row.submission) }
  }

  <title>"Paperwork"</title>
  <header>
    <hgroup>
      <h1>"Paperwork"</h1>
      <p>
        "{@queue.items.size.with_noun("number waits", "numbers wait")} for a review"
        if skip > 0 or @queue.behind > 0 { " on this page" }
        if @queue.behind > 0 {
          ", ahead of {@queue.behind.with_noun("more customer", "more customers")}"
        }
        "."
      </p>
    </hgroup>
    <nav class="row" aria-label="Customers in the queue">
      if skip > 0 { <a href="/paperwork">"Longest waiting"</a> }
      if @queue.next is some(next) { <a href="/paperwork?skip={next}">"Next customers"</a> }
    </nav>
  </header>
  <DataTable
    table={@table}
    label="Paperwork to review"
    empty={
      if skip == 0 { "You're all caught up." } else { "Nobody is this far back in the queue." }
    }
  >
    view buttons() {
      if not @table.selected.is_empty() {
        <button on.click={decide(:reject, @table.rows_when_selected())}>"Reject selected"</button>
        <button class="primary" on.click={decide(:accept, @table.rows_when_selected())}>
          "Accept selected"
        </button>
      }
    }
    view cell(row, field) {
      <Cell row={row} field={field} on.decide={decide(value, [row])}/>
    }
  </DataTable>
  <DropChangedRows
    table={@table}
    id_of={row => row.id()}
    number_of={row => row.submission.number}
    is_paused={@decision is not none}
  />
  if @decision is some(decision) {
    <ReviewDialog
      decision={decision}
      on.done={@table.clear_selection()}
      on.close={@decision = none}
    />
  }
}

view Cell(row: Row, field: Str, on.decide: Verdict) {
  live number = row.submission.number

  match field {
    "digits" => <div class="two-lines">
      <a href="/businesses/{row.submission.business_id}/batches/{@number.phone}">{row.digits}</a>
      <small>{isolated(@number.label)}</small>
      if row.is_contested {
        <small class="danger">"Another customer lists it too"</small>
      }
    </div>
    "business" => "{row.business}"
    "submission.number.paperwork.holder" => <div class="two-lines">
      {isolated(@number.paperwork.holder)}
      <small>
        "{isolated(@number.paperwork.provider)} · {isolated(@number.paperwork.account)}"
      </small>
    </div>
    "holds_up" => if row.holds_up == 0 {
      <span class="muted">"Only itself"</span>
    } else {
      "{row.holds_up} more"
    }
    "submission.number.sent_at" => <RelativeTime at={@number.sent_at} is_past={true}/>
    else => <ReviewButtons number={@number} on.decide={on.decide(value)}/>
  }
}
