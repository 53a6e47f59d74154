import ./links { LinkKind }

type Name = blank | desk | fax

fn batch_of(names: [Name]) -> Batch {
  var numbers = List<Number>()
  for n, name in names {
    numbers.push(Number {
      phone: 14155550100 + n,
      label: if name is :blank { "" } else { name.name },
      paperwork: Paperwork { provider: "Bayline", holder: "Ann", account: "88-204" },
      sent_at: Moment.epoch(),
      review: :waiting,
      timing: :unscheduled,
    })
  }

  var links = List<Link>()
  for from in numbers {
    for to in numbers {
      if from.phone == to.phone { continue }
      for kind in LinkKind.all { links.push(Link { from: from.phone, kind, to: to.phone }) }
    }
  }

  Batch {
    lead: numbers[0],
    holdups: numbers,
    numbers,
    links,
    timing: :unscheduled,
    canceled_day: none,
  }
}

test "no two links read the same, whatever their numbers are called" (names: [Name; 4]) {
  batch = batch_of(names)
  expect Set.of(batch.links.map(link => batch.words_for(link))).size == batch.links.size
}
