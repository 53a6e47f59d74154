// Turns a saved plan into what the screens show, and checks that a screen still matches it.
import calls { Seen }
import ../share/links { Link }
import ../share/phones { Phone }
import ../share/switchover { Batch, Number, Outline }
import ./plan { Plan }

pub fn number(saved: Plan, phone: Phone) -> Number {
  claim succeeds == saved.lines.has(phone)
  claim if succeeds { result.phone == phone and is_as_saved(result, saved) }

  plan.Line { label, paperwork, sent_at, review, timing, .. } = saved.line(phone)
  Number { phone, label, paperwork, sent_at, review, timing }
}

pub fn numbers(saved: Plan, chosen: [Phone]) -> List<Number> {
  claim succeeds == every phone in chosen { saved.lines.has(phone) }
  claim if succeeds {
    phones_of(result) == chosen and every shown in result { is_as_saved(shown, saved) }
  }

  chosen.map(phone => number(saved, phone))
}

// Returns all of a plan's batches, as the screens show them.
pub fn batches(saved: Plan) -> List<Batch> {
  claim succeeds and shows_plan(result, saved)

  saved.batches().map(found => batch(saved, found))
}

// Every number is in exactly one of the batches, and each batch is true of the plan.
pub spec fn shows_plan(all: [Batch], saved: Plan) -> Bool {
  (every phone, _ in saved.lines {
    any shown in all { phones_of(shown.numbers).has(phone) }
  })
    and (every i in 0..all.size {
      every j in 0..i {
        every phone in phones_of(all[i].numbers) { not phones_of(all[j].numbers).has(phone) }
      }
    })
    and every shown in all { shows_batch(shown, saved) }
}

spec fn shows_batch(shown: Batch, saved: Plan) -> Bool {
  phones = phones_of(shown.numbers)
  saved.is_true_of(plan.Batch { phones, holdups: phones_of(shown.holdups), timing: shown.timing })
    and (every number in shown.numbers + shown.holdups { is_as_saved(number, saved) })
    and every link: Link {
      shown.links.has(link) == (saved.links.has(link) and phones.has(link.from))
    }
}

spec fn is_as_saved(shown: Number, saved: Plan) -> Bool {
  saved.lines.get(shown.phone) is some(line)
    and (shown.label, shown.paperwork, shown.sent_at) == (line.label, line.paperwork, line.sent_at)
    and (shown.review, shown.timing) == (line.review, line.timing)
}

spec fn phones_of(shown: [Number]) -> [Phone] { shown.map(number => number.phone) }

pub fn batch(saved: Plan, found: plan.Batch) -> Batch {
  proved require saved.is_true_of(found)
  claim succeeds and phones_of(result.numbers) == found.phones and shows_batch(result, saved)

  members = Set.of(found.phones)
  Batch {
    lead: number(saved, found.phones[0]),
    numbers: numbers(saved, found.phones),
    links: saved.links.filter(link => members.has(link.from)),
    holdups: numbers(saved, found.holdups),
    timing: found.timing,
    canceled_day: found.phones.filter_map(phone => saved.line(phone).canceled_day).max(),
  }
}

// Whether a page of a coordinator's list has room for more numbers. It has as many as one business
// may, and an empty page takes anything, so that nothing is passed over.
pub fn fits_on_page(so_far: Size, more: Size) -> Bool {
  so_far == 0 or so_far + more <= plan.max_numbers
}

pub const has_changed =
  "This has changed since you opened it, so nothing was saved. Close it and take another look."

// Returns the numbers that someone chose, if each is still as they saw it.
pub fn unchanged_numbers(saved: Plan, seen: Seen<List<Number>>) -> List<Phone> {
  chosen = seen.value.map(shown => shown.phone)
  seen.check_unchanged(numbers(saved, chosen), has_changed)
  chosen
}

// Returns the numbers in the batches that someone chose, if each batch is still as they saw it.
pub fn unchanged_batches(saved: Plan, seen: Seen<List<Outline>>) -> List<Phone> {
  current =
    saved.batches().map(found => Outline { phones: found.phones.sorted(), timing: found.timing })
  seen.check_unchanged(seen.value.filter(outline => current.has(outline)), has_changed)
  seen.value.flat_map(outline => outline.phones)
}
