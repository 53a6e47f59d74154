// Proves that no query tells a customer anything about another business, apart from what follows
// from the days' loads. Nothing runs this code.
import time { Date }
import server/backend { Now, User }
import server/private_rows { Private }
import ../share/links { Link }
import ../share/phones { Phone }
import ../share/switchover { Switchover }
import ./account
import ./businesses
import ./calendar
import ./dates
import ./history
import ./linking
import ./roles { Role }
import ./state { Business, State }

// Every query that a customer can call, with its arguments, but for the two about room below. Add
// a case for each new one.
pub type Query = me | today | business(id: Text) | history(id: Text, before: Text?)

// Adding, replacing or removing someone else's business makes no difference to any reply.
pub fn another_business_changes_no_reply(
  edit db: State,
  user: User,
  now: Now,
  query: Query,
  other_id: Text,
  other: Private<Business>?,
) -> ProofOnly<Bool> fails nothing {
  claim result

  // This doesn't ask src/access.stet, or a mistake there would change the rule along with the code.
  if user.id == other_id or user.role >= Role.coordinator.rank() { return proof_only(true) }

  before = outcome(() => reply_to(query, user, db, now))
  replace_business(edit db, other_id, other)
  after = outcome(() => reply_to(query, user, db, now))
  proof_only(identical(before, after))
}

// Nor does it to the warning about a link, unless it changes the load of `day`, which is the date
// that the link would share, if there's one.
pub fn only_loads_change_an_effect(
  edit db: State,
  user: User,
  now: Now,
  link: Link,
  day: Date,
  other_id: Text,
  other: Private<Business>?,
) -> ProofOnly<Bool> fails nothing {
  claim result

  if user.id == other_id { return proof_only(true) }

  load = db.load_on(day)
  before = outcome(() => linking.effect(user, db, now, link))
  replace_business(edit db, other_id, other)
  after = outcome(() => linking.effect(user, db, now, link))
  if db.load_on(day) != load { return proof_only(true) }
  proof_only(
    identical(before, after)
      or (db.business(user.id) is some(own)
        and own.plan.day_to_join(link) is some(shared)
        and shared != day)
  )
}

// Nor does it to the days on offer, unless it changes the load of one in the coming year.
pub fn only_loads_change_the_choices(
  edit db: State,
  user: User,
  now: Now,
  chosen: List<Phone>,
  other_id: Text,
  other: Private<Business>?,
) -> ProofOnly<Bool> fails nothing {
  claim result

  if user.id == other_id { return proof_only(true) }

  today = db.today(now)
  year = today.through(today.plus_days(365) else return proof_only(true))
  loads = db.loads_on(year)
  before = outcome(() => dates.choices(user, db, now, chosen))
  replace_business(edit db, other_id, other)
  after = outcome(() => dates.choices(user, db, now, chosen))
  if db.loads_on(year) != loads { return proof_only(true) }
  proof_only(identical(before, after))
}

inline fn replace_business(edit db: State, id: Text, other: Private<Business>?) {
  if other is some(row) { db.businesses.put(id, row) } else { db.businesses.remove(id) }
}

type Reply = me(account.Me) | today(Date) | business(Switchover) | history(history.HistoryPage)

fn reply_to(query: Query, user: User, db: State, now: Now) -> Reply {
  match query {
    :me => :me(account.me(user, db))
    :today => :today(calendar.today(user, db, now))
    :business(id) => :business(businesses.get(user, db, id))
    :history(id, before) => :history(history.list(user, db, id, before))
  }
}

// A refusal could give something away too, so it's compared like any reply.
type Outcome<T, E> = replied(T) | refused(E)

fn outcome<T, E>(call: fn() -> T fails E) -> Outcome<T, E> {
  :replied(call() catch refusal { return :refused(refusal) })
}
