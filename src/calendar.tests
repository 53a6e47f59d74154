import json
import test_tabs { css }
import server/scenarios { kill, start }
import ../share/calendars { always_open }
import ../share/samples { march }
import ./account { signed_in }
import ./helpers { coordinator, customer, office_days, set_calendar }
import ./main { play }

with scenarios

test "every day is open until an admin, and nobody else, sets the calendar" {
  play(() => {
    admin = signed_in("admin")
    setting = Server.calendar.set(Edit.of(always_open, office_days()))
    for other in [customer("ann", "Harbor Dental").client, coordinator("cora")] {
      expect other.send(setting) fails e and e.kind is :forbidden
      expect other.send(Server.calendar.get()) fails e and e.kind is :forbidden
    }

    expect admin.send(Server.calendar.get())
      == Calendar { weekdays: [1, 2, 3, 4, 5, 6, 7], closed: [], notice: 0, limit: none }
    _ = admin.send(setting)
    kill()
    start([])
    expect admin.send(Server.calendar.get()) == office_days()

    late = Server.calendar.set(Edit.of(always_open, Calendar { ..always_open, notice: 1 }))
    expect admin.send(late) fails e and e.code == "changed_elsewhere"
  })
}

test "a calendar that's out of range is refused, whatever the form allows" {
  play(() => {
    admin = signed_in("admin")
    year = march(1).through(Date.of(2028, 3, 1) else never)
    for (weekdays, closed, notice, limit, status) in [
      ("[]", 0, 0, 1, 400),
      ("[0]", 0, 0, 1, 400),
      ("[8]", 0, 0, 1, 400),
      ("[1]", 201, 0, 1, 400),
      ("[1]", 0, -1, 1, 400),
      ("[1]", 0, 31, 1, 400),
      ("[1]", 0, 0, 0, 400),
      ("[1]", 0, 0, 100_001, 400),
      ("[7]", 200, 30, 100_000, 200),
    ] {
      was = `{"weekdays":[1,2,3,4,5,6,7],"closed":[],"notice":0,"limit":null}`
      dates = json.encode(year[..closed].list())
      now = "\{\"weekdays\":{weekdays},\"closed\":{dates},\"notice\":{notice},\"limit\":{limit}}"
      reply = admin.post("/_calls/calendar/set", "\{\"change\":\{\"was\":{was},\"now\":{now}}}")
      expect reply.status() == status
    }
  })
}

test "an admin sets the calendar under Settings, and is told what doesn't fit" with test_tabs {
  play(() => {
    admin = signed_in("admin")
    office = admin.open_tab("/settings")
    for weekday in ["Mon", "Tue", "Wed", "Thu", "Fri", "Sat", "Sun"] { office.click(weekday) }
    office.type("Notice, in open days", "31")
    office.type("Daily limit, in numbers", "0")
    office.click("Save the calendar")
    expect office.texts(css(".field-error")) == [
      "Choose at least one weekday.",
      "Enter from 0 to 30 open days.",
      "Enter from 1 to 100,000 numbers, or leave it empty.",
    ]
    expect admin.send(Server.calendar.get()) == always_open

    for weekday in ["Fri", "Mon", "Tue", "Wed", "Thu"] { office.click(weekday) }
    for i, day in ["2027-03-09", "2027-03-04", "2027-03-09"] {
      office.click("Add a closed date")
      office.type("Closed date {i + 1}", day)
    }

    office.type("Notice, in open days", "3")
    office.type("Daily limit, in numbers", "5")
    office.click("Save the calendar")
    expect admin.send(Server.calendar.get())
      == Calendar { ..office_days(), closed: [march(4), march(9)] }

    office.click("Remove closed date 2")
    office.type("Daily limit, in numbers", "")
    office.click("Save the calendar")
    expect admin.send(Server.calendar.get()) == Calendar { ..office_days(), limit: none }
  })
}
