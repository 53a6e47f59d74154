// Text that's pasted can have characters that draw nothing.
import unicode

// These include zero-width spaces and joiners, direction marks and soft hyphens.
pub fn is_invisible(c: Char) -> Bool { unicode.is_default_ignorable(c) }

pub fn is_control(c: Char) -> Bool { c is '\u{0}'..='\u{1f}' | '\u{7f}'..='\u{9f}' }

// What's required of a name, a reason or a paperwork field.
pub fn shows_something(text: Str) -> Bool {
  claim never panics
  claim terminates

  not unicode.trim_where(text, c => c.is_space() or is_invisible(c) or is_control(c)).is_empty()
}

pub fn without_invisible(text: Str) -> Text { unicode.split_where(text, is_invisible).join("") }
