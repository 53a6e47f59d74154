// Every mutation saves a plan through here, so that what it did is recorded and its customer told.
import server/backend { Tx }
import ../share/numbers { Note }
import ./access { Viewer }
import ./differences
import ./notices
import ./plan { Plan }
import ./state { Event, State }

// `note` says why any date was canceled.
pub fn save(edit db: State, edit tx: Tx, viewer: Viewer, plan: Plan, note: Note = "") {
  done = differences.between(viewer.plan(db), plan, note)
  for difference in done {
    differences.Difference { deed, phones } = difference
    viewer.add_event(edit db, Event { at: tx.now, user_id: tx.user_id, deed, phones })
  }

  if not viewer.is_customer { notices.add(edit tx, viewer.business_id(), plan, done) }
  viewer.put_plan(edit db, plan)
}
