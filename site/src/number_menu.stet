// What a customer can do to one number.
import calls
import icons { Icon }
import time { Date }
import widgets/dialog
import widgets/menus
import ../../share/switchover { Number, Switchover }
import ../../src/listing
import ./business_dialogs { BusinessDialog, OpenDialog }

pub view NumberMenu(business: Switchover, number: Number, today: Date, on.open: BusinessDialog) {
  live decision = calls.deciding_on(number)

  // These dialogs close when the menu's row goes. A correction replaces the row, so the screen
  // keeps that one.
  var opened: BusinessDialog? = none

  action remove() {
    skip if running

    detail = "It will stay with your current provider. Its links are removed too, so any calls that it shares with your other numbers may stop when they move."
    if await dialog.confirm(
      "Remove {number.full_name()}?",
      detail,
      accept: "Remove number",
      is_destructive: true,
    ) {
      await Server.listing.remove(@decision.seen)
    }
  }

  <menus.Menu class="ghost icon small" aria-label="Change {number.name()}">
    view label() { <Icon name={icons.ellipsis}/> }
    <menus.MenuItem on.click={@opened = :rename(number.phone)}>"Rename"</menus.MenuItem>
    if not number.timing.is_locked(today) {
      <menus.MenuItem on.click={on.open(:correction(number))}>"Correct the number"</menus.MenuItem>
      <menus.MenuItem on.click={@opened = :paperwork([number])}>"Change paperwork"</menus.MenuItem>
      <menus.MenuItem on.click={remove()}>"Remove"</menus.MenuItem>
    }
  </menus.Menu>
  if @opened is not none {
    <OpenDialog opened={edit @opened} business={business} today={today}/>
  }
}
