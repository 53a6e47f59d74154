// Turns a saved plan into what the screens show, and checks that a screen still matches it.
import calls { Seen }
import ../share/phones { Phone }
import ../share/switchover { Batch, Number, Outline }
import ./plan { Plan }

pub fn number(saved: Plan, phone: Phone) -> Number {
  plan.Line { label, paperwork, sent_at, review, timing, .. } = saved.line(phone)
  Number { phone, label, paperwork, sent_at, review, timing }
}

pub fn numbers(saved: Plan, chosen: [Phone]) -> List<Number> {
  chosen.map(phone => number(saved, phone))
}

pub fn batch(saved: Plan, found: plan.Batch) -> Batch {
  members = Set.of(found.phones)
  Batch {
    lead: number(saved, found.phones[0]),
    numbers: numbers(saved, found.phones),
    links: saved.links.filter(link => members.has(link.from)),
    holdups: numbers(saved, found.holdups),
    timing: found.timing,
    canceled_day: found.phones.filter_map(phone => saved.line(phone).canceled_day).max(),
  }
}

const has_changed =
  "This has changed since you opened it, so nothing was saved. Close it and take another look."

// Returns the numbers that someone chose, if each is still as they saw it.
pub fn unchanged_numbers(saved: Plan, seen: Seen<List<Number>>) -> List<Phone> {
  chosen = seen.value.map(shown => shown.phone)
  seen.check_unchanged(numbers(saved, chosen), has_changed)
  chosen
}

// Returns the numbers in the batches that someone chose, if each batch is still as they saw it.
pub fn unchanged_batches(saved: Plan, seen: Seen<List<Outline>>) -> List<Phone> {
  current =
    saved.batches().map(found => Outline { phones: found.phones.sorted(), timing: found.timing })
  seen.check_unchanged(seen.value.filter(outline => current.has(outline)), has_changed)
  seen.value.flat_map(outline => outline.phones)
}
