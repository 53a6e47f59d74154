// Who did what to a business's numbers, and when.
import server/backend { User }
import ../share/deeds { Deed }
import ./access
import ./account
import ./state { State }

// `numbers` has their names as they are now, with their digits.
pub data Entry { key serial: Int, at: Moment, who: Text, deed: Deed, numbers: List<Text> }

// `next` is what to pass as `before` for the following page, if there is one.
pub data HistoryPage { entries: List<Entry>, next: Text? }

// Gives the newest entries first.
export query list(user: User, db: State, business_id: Text, before: Text?) -> HistoryPage {
  viewer = access.viewer(user, business_id)
  plan = viewer.plan(db)
  page = viewer.events(db, before else "")
  entries = page.items.map(((serial, event)) => Entry {
    serial,
    at: event.at,
    who: account.name_of(db, event.user_id),
    deed: event.deed,
    numbers: event.phones.map(phone => plan.full_name(phone)),
  })

  HistoryPage { entries, next: page.next }
}
