// A business's numbers and batches, as its screens show them.
import time { Date }
import ./direction { isolated }
import ./links { Link }
import ./numbers { Label, Paperwork, Review, Timing }
import ./phones { Phone }

pub data Number {
  key phone: Phone,
  label: Label,
  paperwork: Paperwork,
  sent_at: Moment,
  review: Review,
  timing: Timing,
}

// These names are ready to show, so don't pass them to `isolated`.
pub fn Number.name(self) -> Text {
  if @label.is_blank() { phones.show(@phone) } else { isolated(@label) }
}

pub fn Number.full_name(self) -> Text { numbers.full_name(@phone, @label) }

// A batch goes by its `lead`, which is the first of its numbers to have been listed. `holdups` are
// those that aren't accepted, and `canceled_day` is a date that it has lost.
pub data Batch {
  lead: Number,
  numbers: List<Number>,
  links: List<Link>,
  holdups: List<Number>,
  timing: Timing,
  canceled_day: Date?,
}

pub fn Batch.name(self) -> Text {
  if @numbers.size == 1 { @lead.name() } else { "{@lead.name()} + {@numbers.size - 1} more" }
}

pub fn Batch.number(self, phone: Phone) -> Number? {
  @numbers.first_where(number => number.phone == phone)
}

// This has the digits, since numbers can share a name.
pub fn Batch.words_for(self, link: Link) -> Text {
  (some(from), some(to)) =
    (@number(link.from), @number(link.to)) else panic("a batch has both ends of its links")
  "{from.full_name()} {link.kind.words} {to.full_name()}"
}

// What a decision about a batch depends on.
pub data Outline { phones: List<Phone>, timing: Timing }

pub fn Batch.outline(self) -> Outline {
  Outline { phones: @numbers.map(number => number.phone).sorted(), timing: @timing }
}

// `is_mine` is false for a coordinator.
pub data Switchover { id: Text, name: Text, is_mine: Bool, batches: List<Batch> }

pub fn Switchover.numbers(self) -> List<Number> { @batches.flat_map(batch => batch.numbers) }
