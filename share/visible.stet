// Text that's pasted can have characters that draw nothing.
import unicode

// These include zero-width spaces and joiners, direction marks and soft hyphens.
pub fn is_invisible(c: Char) -> Bool { unicode.is_default_ignorable(c) }

pub fn is_control(c: Char) -> Bool { c is '\u{0}'..='\u{1f}' | '\u{7f}'..='\u{9f}' }

pub fn without_invisible(text: Str) -> Text { unicode.split_where(text, is_invisible).join("") }
