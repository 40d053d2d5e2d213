// The kinds of text that people write for print.
import unicode

pub fn is_blank(text: Str) -> Bool { unicode.trim(text).is_empty() }

// A clue's text, or a picture's caption.
pub type Line = Text where it.size <= 200, "must have at most 200 bytes"

pub type Title = Text
  where it.size <= 200 and not is_blank(it), "must have 1 to 200 bytes, and not be blank"
