// Works out what a change did by comparing the plan before and after it. So the history can't miss
// a side effect, such as a date that a new link canceled.
import ../share/deeds { Deed }
import ../share/links { Link }
import ../share/numbers { Note }
import ../share/phones { Phone }
import ./plan { Line, Plan }

pub data Difference { deed: Deed, phones: List<Phone> }

// Causes come before their effects on the dates. `note` says why any date was canceled.
pub fn between(before: Plan, after: Plan, note: Note) -> List<Difference> {
  // `State.rules` lets nothing else change along with a correction, apart from its batch's date.
  if (first_missing_from(after, before), first_missing_from(before, after))
      is (some(wrong), some(right)) {
    return [Difference { deed: :corrected, phones: [wrong, right] }]
      + gathered(after, (phone, line) => {
        date_deed(before.lines.get(if phone == right { wrong } else { phone }), line, note)
      })
  }

  links_missing_from(after, before, link => :unlinked(link.kind))
    + gathered(before, (phone, _) => if not after.lines.has(phone) {
      some(Deed.removed)
    } else {
      none
    })
    + gathered(after, (phone, line) => paperwork_deed(before.lines.get(phone), line))
    + links_missing_from(before, after, link => :linked(link.kind))
    + gathered(after, (phone, line) => date_deed(before.lines.get(phone), line, note))
}

fn first_missing_from(other: Plan, plan: Plan) -> Phone? {
  plan.lines.keys().first_where(phone => not other.lines.has(phone))
}

fn links_missing_from(other: Plan, plan: Plan, deed_for: fn(Link) -> Deed) -> List<Difference> {
  known = Set.of(other.links)
  plan.links
    .filter(link => not known.has(link))
    .map(link => Difference { deed: deed_for(link), phones: [link.from, link.to] })
}

// Numbers that had the same thing done to them share one entry.
fn gathered(plan: Plan, deed_for: fn(Phone, Line) -> Deed?) -> List<Difference> {
  var by_deed = Map<Deed, List<Phone>>()
  for phone, line in plan.lines {
    if deed_for(phone, line) is some(deed) { by_deed.get_or_insert(deed, []).push(phone) }
  }

  by_deed.map((deed, phones) => Difference { deed, phones })
}

fn paperwork_deed(old_line: Line?, line: Line) -> Deed? {
  was = old_line else return :listed
  if (was.review, was.paperwork) == (line.review, line.paperwork) { return none }
  match line.review {
    :waiting => :resent
    :accepted(note) => :accepted(note)
    :rejected(reason) => :rejected(reason)
  }
}

fn date_deed(old_line: Line?, line: Line, note: Note) -> Deed? {
  was = try old_line
  if was.timing == line.timing { return none }
  match line.timing {
    :unscheduled => :canceled(try was.timing.day(), note)
    :scheduled(day) => :scheduled(day)
    :moved(day) => :moved(day)
  }
}
