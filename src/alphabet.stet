// The 29 letters of a Swedish crossword, each of which takes one square.
import unicode

pub type Letter = Char where it is 'A'..='Z' | 'Å' | 'Ä' | 'Ö'

// Å, Ä and Ö are letters in their own right. The accent on É isn't, so IDÉ crosses any other E.
pub fn letter_of(typed: Char) -> Letter? {
  claim (result is some('Å')) == (typed is 'Å' | 'å')
  claim (result is some('Ä')) == (typed is 'Ä' | 'ä')
  claim (result is some('Ö')) == (typed is 'Ö' | 'ö')
  claim (result is some('A')) == (typed is 'A' | 'a')
  claim (result is some('O')) == (typed is 'O' | 'o')

  match typed {
    'å' => 'Å'
    'ä' => 'Ä'
    'ö' => 'Ö'
    'é' | 'É' => 'E'
    'a'..='z' => Letter.of(Char(u8(Int(typed) - Int('a') + Int('A'))))
    else => Letter.of(typed)
  }
}

// Returns the letters that a word or a phrase puts in the grid, or none if it has a character that
// can't go there. Spaces and hyphens take no square.
pub fn spell(typed: Str) -> List<Letter>? {
  // Some keyboards send Å as an A and a separate ring.
  composed = unicode.nfc(typed)
  var letters = List<Letter>()
  for character in composed.chars {
    if character is not ' ' | '-' { letters.push(try letter_of(character)) }
  }

  letters
}

pub fn text_of(letters: [Letter]) -> Text {
  var text = ""
  for letter in letters { text.push_char(letter) }
  text
}
