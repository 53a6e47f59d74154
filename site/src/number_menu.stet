// What a customer can do to one number.
import calls
import icons { Icon }
import time { Date }
import widgets/dialog
import widgets/menus
import ../../share/switchover { Number }
import ../../src/listing
import ./business_dialogs { BusinessDialog, OpenRowDialog, RowDialog }

// A correction replaces the row that this menu is in, so it asks the screen to open that.
pub view NumberMenu(number: Number, today: Date, on.open: BusinessDialog) {
  live decision = calls.deciding_on(number)
  var opened: RowDialog? = none

  action remove() {
    skip if running

    detail = "It will stay with your current provider. Its links are removed too, so any calls that it shares with your other numbers may stop when they move."
    if await dialog.confirm(
      "Remove {number.full_name()}?",
      detail,
      accept: "Remove number",
      is_destructive: true,
    ) {
      await Server.listing.remove(@decision.seen)
    }
  }

  <menus.Menu class="ghost icon small" aria-label="Change {number.name()}">
    view label() { <Icon name={icons.ellipsis}/> }
    <menus.MenuItem on.click={@opened = :rename}>"Rename"</menus.MenuItem>
    if not number.timing.is_locked(today) {
      <menus.MenuItem on.click={on.open(:correction(number))}>"Correct the number"</menus.MenuItem>
      <menus.MenuItem on.click={@opened = :paperwork(number)}>"Change paperwork"</menus.MenuItem>
      <menus.MenuItem on.click={remove()}>"Remove"</menus.MenuItem>
    }
  </menus.Menu>
  <OpenRowDialog opened={edit @opened} number={number}/>
}
