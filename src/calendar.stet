// What day it is for the provider, which decides whether a date has passed or a move is due, and
// the calendar of days on which numbers can move.
import calls { Edit }
import time { Date }
import tzdata
import server/backend { Now, Staff, User }
import ../share/calendars { Calendar }
import ./roles
import ./state { State }

// This is a query of its own, since one that takes `now` is run again every few seconds.
export query today(_user: User, db: State, now: Now) -> Date { db.today(now) }

pub data TimeZones { chosen: Text, all: List<Text> }

export query time_zones(staff: Staff, db: State) -> TimeZones {
  roles.check_at_least(staff.role, :admin)
  TimeZones { chosen: db.time_zone, all: tzdata.names() }
}

export mutation set_time_zone(staff: Staff, edit db: State, change: Edit<Text?>) -> Text? {
  roles.check_at_least(staff.role, :admin)
  zone = change.over(db.time_zone) else ""
  if tzdata.load(zone) is none { fail calls.invalid("Choose one of the time zones.") }
  db.time_zone = zone
  zone
}

export query get(staff: Staff, db: State) -> Calendar {
  roles.check_at_least(staff.role, :admin)
  db.calendar
}

// allow(mass-assignment): only an admin can call this, and every field is theirs to set.
export mutation set(staff: Staff, edit db: State, change: Edit<Calendar>) -> Calendar {
  // So no date that's been picked changes.
  claim identical(db, State { ..old db, calendar: db.calendar })

  roles.check_at_least(staff.role, :admin)
  typed = change.over(db.calendar)
  db.calendar = Calendar {
    ..typed,
    weekdays: Set.of(typed.weekdays).keys().sorted(),
    closed: Set.of(typed.closed).keys().sorted(),
  }

  db.calendar
}
