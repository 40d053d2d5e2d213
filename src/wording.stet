// The kinds of text that people write for print.
import unicode

// A text without its soft hyphens, zero-width spaces and the like, which readers never see.
pub fn as_printed(text: Str) -> Text {
  unicode.split_where(text, character => unicode.is_default_ignorable(character)).join("")
}

const blank_braille = '\u{2800}'

// Whether a reader would find nothing there.
pub fn is_blank(text: Str) -> Bool {
  as_printed(text).chars.all(character => {
    character.is_space() or character == blank_braille or unicode.category(character) is :control
  })
}

// A clue's text, a picture's caption, or a reader's name, town or contact.
pub type Line = Text where it.size <= 200, "must have at most 200 bytes"

pub type LegibleLine = Line where not is_blank(it), "must have 1 to 200 bytes, and not be blank"

// A title as it's stored, which can still be blank. Narrowing this would make saved rows
// unreadable.
pub type Title = Text
  where it.size <= 200 and not unicode.trim(it).is_empty(),
    "must have 1 to 200 bytes, and not be blank"

pub type LegibleTitle = Title where not is_blank(it), "must have 1 to 200 bytes, and not be blank"
