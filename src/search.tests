// The three places where a number is searched for.
import test_tabs { BrowserTab, css }
import server/scenarios
import ../share/number_list
import ../share/numbers { Paperwork }
import ./helpers { Customer, coordinator, customer }
import ./main { play }

with scenarios

type Place = this_number | that_number | numbers | queue

fn Place.open(self, ann: Customer) -> BrowserTab {
  if self is :queue { return coordinator("cora").open_tab("/paperwork") }
  if self is :numbers { return ann.open("/numbers") }
  tab = ann.open()
  tab.click("Link numbers")
  tab
}

fn Place.results(self, tab: BrowserTab, search: Str) -> List<Text> {
  (field, results) = match self {
    :this_number => ("This number", "[role=option]")
    :that_number => ("That number", "[role=option]")
    :numbers | :queue => ("Search", "tbody a")
  }

  tab.type(field, search)
  tab.texts(css(results))
}

// Returns the last four digits of each number that's found.
fn Place.find(self, tab: BrowserTab, search: Str) -> List<Text> {
  @results(tab, search).map(result => Text(result.last_bytes(4))).sorted()
}

// Returns each number that's found, from its +.
fn Place.find_in_full(self, tab: BrowserTab, search: Str) -> List<Text> {
  @results(tab, search).map(result => "+{result.cut('+').1 else ""}").sorted()
}

fn listed(list: Str) -> Customer {
  ann = customer("ann", "Harbor Dental")
  ann.list(list)
  ann
}

test "each search finds a number in other spellings, by a part, and by its name" with test_tabs {
  set_time_limit(5m)
  place = Place.all[each(0..4)]
  play(() => {
    tab = place.open(listed("415 555 0100, Main\n415 555 0101, Desk\n+44 20 7946 0200, London"))
    for search in [
      "415 555 0101", "415-555-0101", "+1 415 555 0101", "+14155550101", "4155550101", "555 0101",
      "desk",
    ] {
      expect place.find(tab, search) == ["0101"]
    }

    expect place.find(tab, "+44 (0)20 7946 0200") == ["0200"]
    expect place.find(tab, "415 555 0177").is_empty()
  })
}

test "each search finds a number by whatever a list reads as it, and by either end of that"
    with test_tabs {
  set_time_limit(5m)
  place = Place.all[each(0, 2, 3)]
  play(() => {
    tab = place.open(listed("415 555 0101\n+44 20 7946 0200\n+39 06 6982 1234"))
    for spelling in ["1 (415) 555 0101", "+44 020 7946 0200", "+ 39 (0)6 6982 1234"] {
      for (gap, around) in [("", "\u{202a}"), (".", `"`), (" – ", ","), ("\u{a0}\u{200b}", " ")] {
        groups = spelling.split(' ').list()
        whole = "{around}{groups.join(gap)}{around}"
        wanted = "{number_list.parse(whole)[0].0}".last_bytes(4)
        for search in [whole, groups[..3].join(gap), groups[1..].join(gap)] {
          expect place.find(tab, search) == [wanted]
        }
      }
    }
  })
}

test "each search finds a name as it was typed, and digits that are only in a name" with test_tabs {
  set_time_limit(5m)
  place = Place.all[each(0, 2, 3)]
  play(() => {
    tab = place.open(listed("415 555 0100, משרד\u{200f} ראשי\n415 555 0101, Room 7-77"))
    for search in ["משרד\u{200f} ראשי", "ראשי (415) 555-0100"] {
      expect place.find(tab, search) == ["0100"]
    }

    expect place.find(tab, "7-77") == ["0101"] and place.find(tab, "+").is_empty()
    expect place.find(tab, "(415)") == ["0100", "0101"]
  })
}

test "numbers are shown and found by their country's code, and the tables find their paperwork"
    with test_tabs {
  set_time_limit(5m)
  place = Place.all[each(0, 2, 3)]
  play(() => {
    ann = listed("415 555 0100, Main\n415 555 0101, Desk")
    ann.link(0, 1)
    ann.list(
      "+7 495 123 4567, Moscow\n+683 4002, Niue\n+225 07 0123 4567, Abidjan\n+353 01 234 5678, Dublin",
      Paperwork { provider: "Coastal", holder: "Harbor Labs", account: "77-310" },
    )
    (moscow, niue, abidjan, dublin) =
      ("+7 49 5123 4567", "+683 4002", "+225 07 0123 4567", "+353 1234 5678")
    tab = place.open(ann)
    expect place.find_in_full(tab, "01 234") == [abidjan, dublin]
    expect place.find_in_full(tab, "+353 01") == [dublin]
    expect place.find_in_full(tab, "+683") == [niue]
    for search in ["coastal", "harbor labs", "77-310"] {
      if place is :this_number {
        expect place.find(tab, search).is_empty()
      } else {
        expect place.find_in_full(tab, search) == [abidjan, dublin, niue, moscow]
      }
    }
  })
}

test "selecting all that a search shows takes just those numbers" with test_tabs {
  play(() => {
    ann = listed("415 555 0100\n415 555 0101\n415 555 0110")
    tab = Place.queue.open(ann)
    tab.type("Search", "+1 415-555-010")
    tab.click("Select all rows shown")
    tab.click("Accept selected")
    tab.click("Accept paperwork")
    expect [0, 1, 10].filter(n => ann.number(n).review is :accepted(_)) == [0, 1]
  })
}
