// What a customer can do to one number.
import calls
import icons { Icon }
import time { Date }
import widgets/dialog
import widgets/menus
import ../../share/switchover { Number }
import ../../src/listing
import ./number_forms { PaperworkDialog, RenameDialog }

type Form = closed | renaming | paperwork(Number)

// The screen keeps the form for a correction, since that replaces the row that this menu is in.
pub view NumberMenu(number: Number, today: Date, on.correct) {
  live decision = calls.deciding_on(number)
  var open_form = Form.closed

  action remove() {
    skip if running

    detail = "It will stay with your current provider. Its links are removed too, so any calls that it shares with your other numbers may stop when they move."
    if await dialog.confirm(
      "Remove {number.full_name()}?",
      detail,
      accept: "Remove number",
      is_destructive: true,
    ) {
      await Server.listing.remove(@decision.seen)
    }
  }

  <menus.Menu class="ghost icon small" aria-label="Change {number.name()}">
    view label() { <Icon name={icons.ellipsis}/> }
    <menus.MenuItem on.click={@open_form = :renaming}>"Rename"</menus.MenuItem>
    if not number.timing.is_locked(today) {
      <menus.MenuItem on.click={on.correct()}>"Correct the number"</menus.MenuItem>
      <menus.MenuItem on.click={@open_form = :paperwork(number)}>"Change paperwork"</menus.MenuItem>
      <menus.MenuItem on.click={remove()}>"Remove"</menus.MenuItem>
    }
  </menus.Menu>
  match @open_form {
    :closed => {}
    :renaming => <RenameDialog number={number} on.close={@open_form = :closed}/>
    :paperwork(seen) => <PaperworkDialog chosen={[seen]} on.close={@open_form = :closed}/>
  }
}
