// All of a business's numbers, in a table.
import fields
import locale
import time { Date }
import extra/data_table { DataTable, Query }
import ../../share/direction { isolated }
import ../../share/phones
import ../../share/switchover { Batch, Number }
import ../../src/businesses
import ../../src/calendar
import ./business_dialogs { BusinessDialog, OpenNumberDialog }
import ./business_layout { BusinessLayout }
import ./number_forms { AddNumbersButton }
import ./number_menu { NumberMenu }
import ./number_search { echo_if_found }
import ./parts { StandingBadge, standing_of }
import ./selections { DropChangedRows }

// `batch` and `provider` have been through `isolated`, since a filter shows its values as they are.
data Row {
  number: Number,
  digits: Text,
  search_echo: Text,
  batch: Text,
  provider: Text,
  status: Text,
  day: Date?,
}

Row is fields.Fields

fn Row.new(number: Number, batch: Batch, search: Str) -> Row {
  Row {
    number,
    digits: phones.show(number.phone),
    search_echo: echo_if_found(search, number.phone),
    batch: if batch.numbers.size == 1 { "By itself" } else { batch.name() },
    provider: isolated(number.paperwork.provider),
    status: standing_of(number).words,
    day: number.timing.day(),
  }
}

view NumbersScreen(id: Text) at "/businesses/{id}/numbers" in BusinessLayout {
  live business = await Server.businesses.get(id)
  live today = await Server.calendar.today()
  var query = Query {}
  live search = @query.search
  live rows =
    @business.batches.flat_map(batch => batch.numbers.map(number => Row(number, batch, @search)))
  live columns = [
    data_table.column("digits", "Number", also_shows: ["number.phone", "search_echo"]),
    data_table.column("number.label", "Name"),
    data_table.column("status", "Status", filter: true),
    data_table.column("batch", "Batch"),
    data_table.column("day", "Date"),
    data_table.column("provider", "Current provider", filter: true),
    data_table.column("number.paperwork.account", "Account"),
    data_table.column("number.paperwork.holder", "Name on the bill", hidden: true),
    data_table.actions_column("Actions"),
  ]
  live table = data_table.table(
    @rows,
    row => row.digits,
    @columns,
    @query,
    default_sort: "digits",
    selectable: @business.is_mine,
    on.query: @query = value,
  )
  live selected = @table.rows_when_selected()
    .map(row => row.number)
    .filter(number => number.timing.is_changeable(@today))
  live locked = @rows.count(row => row.number.timing.is_locked(@today))
  var opened: BusinessDialog? = none

  <title>"Numbers · {isolated(@business.name)}"</title>
  <header>
    <h1>"Numbers"</h1>
    if @business.is_mine {
      <AddNumbersButton class="primary" on.click={@opened = :add_numbers}/>
    }
  </header>
  if @business.is_mine and @locked > 0 {
    <p class="alert">
      "{@locked.with_noun("number is", "numbers are")} locked, because the day of the move has come. To change anything but a name, contact a coordinator."
    </p>
  }
  <DataTable table={@table} label="Numbers" empty="No numbers have been listed yet.">
    view buttons() {
      if not @selected.is_empty() {
        if @table.selected_rows().any(row => row.number.timing.is_locked(@today)) {
          <small class="muted">"Locked numbers are left out."</small>
        }
        <button on.click={@opened = :paperwork(@selected)}>"Change their paperwork"</button>
      }
    }
    view cell(row, field) {
      match field {
        "digits" => <a href="/businesses/{id}/batches/{row.number.phone}">{row.digits}</a>
        "day" => if row.day is some(day) {
          "{locale.date(day)}"
          if row.number.timing.is_locked(@today) {
            <span class="muted">" · Locked"</span>
          }
        }
        "status" => <StandingBadge standing={standing_of(row.number)}/>
        "actions" => if @business.is_mine and not row.number.timing.has_moved() {
          <NumberMenu number={row.number} today={@today} on.open={@opened = value}/>
        }
        "batch" => "{row.batch}"
        "provider" => "{row.provider}"
        else => "{isolated(@table.cell_text(row, field))}"
      }
    }
  </DataTable>
  <DropChangedRows
    table={@table}
    id_of={row => row.digits}
    number_of={row => row.number}
    is_paused={@opened is some(:paperwork(_))}
  />
  <OpenNumberDialog
    opened={edit @opened}
    business={@business}
    on.resend={@table.clear_selection()}
  />
}
