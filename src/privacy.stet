// Proves that no query tells a customer anything about another business. Nothing runs this code.
import time { Date }
import server/backend { Now, User }
import server/private_rows { Private }
import ../share/links { Link }
import ../share/phones { Phone }
import ../share/switchover { Switchover }
import ./account
import ./businesses
import ./calendar
import ./dates
import ./history
import ./linking
import ./roles { Role }
import ./state { Business, State }

// Every query that a customer can call, with its arguments. Add a case for each new one.
pub type Query = me | today | business(id: Text) | history(id: Text, before: Text?) | effect(Link) | choices(List<Phone>)

// Adding, replacing or removing someone else's business makes no difference to any reply, except
// that the two queries about room may follow a change to some day's load, if there's a limit.
pub fn another_business_changes_no_reply(
  edit db: State,
  user: User,
  now: Now,
  query: Query,
  other_id: Text,
  other: Private<Business>?,
) -> ProofOnly<Bool> fails nothing {
  claim result

  // This doesn't ask src/access.stet, or a mistake there would change the rule along with the code.
  if user.id == other_id or user.role >= Role.coordinator.rank() { return proof_only(true) }

  earlier = copy db
  before = outcome(() => reply_to(query, user, db, now))
  if other is some(row) { db.businesses.put(other_id, row) } else { db.businesses.remove(other_id) }
  after = outcome(() => reply_to(query, user, db, now))
  proof_only(identical(before, after) or (query is :effect(_) | :choices(_) and may_change_room(earlier, db)))
}

spec fn may_change_room(earlier: State, later: State) -> Bool {
  earlier.calendar.limit is not none and any day: Date { earlier.load_on(day) != later.load_on(day) }
}

type Reply =
  | me(account.Me)
  | today(Date)
  | business(Switchover)
  | history(history.HistoryPage)
  | effect(linking.Effect)
  | choices(List<dates.Choice>)

fn reply_to(query: Query, user: User, db: State, now: Now) -> Reply {
  match query {
    :me => :me(account.me(user, db))
    :today => :today(calendar.today(user, db, now))
    :business(id) => :business(businesses.get(user, db, id))
    :history(id, before) => :history(history.list(user, db, id, before))
    :effect(link) => :effect(linking.effect(user, db, now, link))
    :choices(chosen) => :choices(dates.choices(user, db, now, chosen))
  }
}

// A refusal could give something away too, so it's compared like any reply.
type Outcome<T, E> = replied(T) | refused(E)

fn outcome<T, E>(call: fn() -> T fails E) -> Outcome<T, E> {
  :replied(call() catch refusal { return :refused(refusal) })
}
