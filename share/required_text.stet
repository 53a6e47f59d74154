// Text that has to show something: a name, a required paperwork field or a reason.
//
// Saved text only has to pass its type, which refuses spaces but takes most invisible characters.
// Older data has text with nothing else, and that has to open, and to be sent back with a decision
// about it. So these types can't be narrowed. A form shows the message that follows each `where`.
//
// New text also has to pass `shows_something`. A mutation tests that with a `check_new_` function,
// and `State.rules` tests it again on every save.
import calls
import json { Json }
import unicode
import ./visible { is_control, is_invisible }

// ## Saved text

// A person's or a business's.
pub type Name = Text
  where not it.is_blank() and it.char_count() <= 100, "Enter a name of up to 100 characters."

// A required field of the paperwork.
pub type Detail = Text
  where is_more_than_spaces(it) and it.char_count() <= 100,
    "Fill this in, with up to 100 characters."

// Why paperwork was rejected, or a move called off.
pub type Reason = Text
  where is_more_than_spaces(it) and it.char_count() <= 500,
    "Give a reason, in up to 500 characters."

// `is_blank` also counts zero-width characters such as U+200B, which may be all that an older field
// or reason has.
fn is_more_than_spaces(text: Str) -> Bool { not unicode.trim(text).is_empty() }

// ## New text

// Whether it has anything but spaces, control characters and invisible characters.
pub fn shows_something(text: Str) -> Bool {
  claim never panics
  claim terminates

  not unicode.trim_where(text, c => c.is_space() or is_invisible(c) or is_control(c)).is_empty()
}

// `field` is where the form shows the refusal. With none, that's at its end.
pub fn check_new_name(name: Name, field: Str? = "name") { check_new(name, name_refusal, field) }

pub fn check_new_detail(detail: Detail, field: Str) { check_new(detail, detail_refusal, field) }

pub fn check_new_reason(reason: Reason) {
  claim succeeds == shows_something(reason)

  check_new(reason, reason_refusal, "reason")
}

fn check_new(text: Str, refusal: Str, field: Str?) {
  if not shows_something(text) { fail calls.invalid(refusal, field: field) }
}

const name_refusal = refusal_of_empty<Name>()
const detail_refusal = refusal_of_empty<Detail>()
const reason_refusal = refusal_of_empty<Reason>()

// A `where` can't take its message from a constant, so this gets the constant from the `where`.
fn refusal_of_empty<T: Json + Owned>() -> Text {
  _ = json.decode<T>(`""`) catch error { return "{error.reason}" }
  panic("required text can't be empty")
}
