// Every mutation saves a plan through here, so that what it did is recorded.
import server/backend { Tx }
import ../share/numbers { Note }
import ./access { Viewer }
import ./differences
import ./plan { Plan }
import ./state { Event, State }

// `note` says why any date was canceled.
pub fn save(edit db: State, edit tx: Tx, viewer: Viewer, plan: Plan, note: Note = "") {
  for difference in differences.between(viewer.plan(db), plan, note) {
    differences.Difference { deed, phones } = difference
    viewer.add_event(edit db, Event { at: tx.now, user_id: tx.user_id, deed, phones })
  }

  viewer.put_plan(edit db, plan)
}
