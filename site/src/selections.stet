// Ticking a row is a decision about the number as it was then.
import fields
import extra/data_table
import widgets/toasts
import ../../share/phones
import ../../share/switchover { Number }

// Unticks each row whose number has changed since, and says so. Pause it while a dialog is saving
// the selection, since that changes the numbers too.
pub view DropChangedRows<T: fields.Fields + Owned + Copy>(
  table: data_table.table<T>,
  id_of: fn(T) -> Text,
  number_of: fn(T) -> Number,
  is_paused: Bool,
) {
  live ticked = Map.of(table.rows_when_selected(), row => (id_of(row), number_of(row)))
  live changed = table.selected_rows()
    .filter(row => @ticked.get(id_of(row)) != number_of(row))
    .map(row => (id_of(row), number_of(row).phone))

  task untick {
    run while not is_paused and not @changed.is_empty()
    restart on @changed

    dropped = copy @changed
    toasts.show(
      if dropped is [(_, phone)] {
        "{phones.show(phone)} has changed, so it's no longer selected."
      } else {
        "{dropped.size} numbers have changed, so they're no longer selected."
      },
      kind: :warning,
    )
    for (id, _) in dropped { table.toggle_row(id, false) }
  }
}
