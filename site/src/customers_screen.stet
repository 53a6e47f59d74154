// Every customer, and how far along each one is.
import fields
import locale
import extra/data_table { DataTable }
import ../../share/direction { isolated }
import ../../src/customers { Progress }
import ./layout { Shell }

data Row { progress: Progress }

Row is fields.Fields

const columns = [
  data_table.column("progress.business", "Business", cell_class: "wrap"),
  data_table.column("progress.contact", "Contact", cell_class: "wrap"),
  data_table.column("progress.waiting", "In review"),
  data_table.column("progress.rejected", "Rejected"),
  data_table.column("progress.next_move", "Next move"),
  data_table.column("progress.moved", "Moved"),
]

view CustomersScreen() at "/customers" in Shell {
  live everyone = await Server.customers.list()
  live table = data_table.table(
    @everyone.map(progress => Row { progress }),
    row => row.progress.id,
    columns,
    default_sort: "progress.business",
  )

  <title>"Customers"</title>
  <h1>"Customers"</h1>
  <DataTable table={@table} label="Customers" empty="No customer has set up a business yet.">
    view cell(row, field) {
      progress = row.progress
      match field {
        "progress.business" => <a class="row-link" href="/businesses/{progress.id}">
          {isolated(progress.business)}
        </a>
        "progress.next_move" => if progress.next_move is some(day) { "{locale.date(day)}" }
        "progress.moved" => <span class="moved-share">
          "{progress.moved} of {progress.listed}"
          <progress
            max={max(progress.listed, 1)}
            value={progress.moved}
            aria-hidden="true"
          ></progress>
        </span>
        else => "{isolated(@table.cell_text(row, field))}"
      }
    }
  </DataTable>
}
