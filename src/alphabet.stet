// The 29 letters of a Swedish crossword, each of which takes one square.
import unicode

pub type Letter = Char where it is 'A'..='Z' | 'Å' | 'Ä' | 'Ö'

spec fn is_in_alphabet(typed: Char) -> Bool {
  typed is 'A'..='Z' | 'a'..='z' | 'Å' | 'å' | 'Ä' | 'ä' | 'Ö' | 'ö' | 'É' | 'é'
}

// Each small letter of the alphabet is 32 code points after its capital.
pub spec fn stands_for(typed: Char, letter: Letter) -> Bool {
  typed == letter or Int(typed) == Int(letter) + 32 or (typed is 'É' | 'é' and letter == 'E')
}

// Å, Ä and Ö are letters in their own right. The accent on É isn't, so IDÉ crosses any other E.
pub fn letter_of(typed: Char) -> Letter? {
  claim (result is some('Å')) == (typed is 'Å' | 'å')
  claim (result is some('Ä')) == (typed is 'Ä' | 'ä')
  claim (result is some('Ö')) == (typed is 'Ö' | 'ö')
  claim (result is some('A')) == (typed is 'A' | 'a')
  claim (result is some('O')) == (typed is 'O' | 'o')
  claim (result is not none) == is_in_alphabet(typed)
  claim if result is some(letter) { stands_for(typed, letter) }

  match typed {
    'å' => 'Å'
    'ä' => 'Ä'
    'ö' => 'Ö'
    'é' | 'É' => 'E'
    'a'..='z' => Letter.of(Char(u8(Int(typed) - Int('a') + Int('A'))))
    else => Letter.of(typed)
  }
}

// The characters of an answer that need a square, once each ring or accent is joined to its letter.
pub spec fn written(typed: Str) -> [Char] {
  unicode.nfc(typed).char_list().filter(character => character != ' ' and character != '-')
}

// Whether `letters` has one letter for each of those characters, in order.
pub spec fn is_spelling(typed: Str, letters: [Letter]) -> Bool {
  letters.size == written(typed).size
    and every i in 0..letters.size { stands_for(written(typed)[i], letters[i]) }
}

// Returns the letters that a word or a phrase puts in the grid, or none if it has a character that
// can't go there. Spaces and hyphens take no square.
pub fn spell(typed: Str) -> List<Letter>? {
  claim (result is not none) == written(typed).all(character => is_in_alphabet(character))
  claim if result is some(letters) { is_spelling(typed, letters) }

  // Some keyboards send Å as an A and a separate ring.
  composed = unicode.nfc(typed)
  var letters = List<Letter>()
  for character in composed.chars {
    invariant written(typed)[letters.size..] == _rest.char_list().filter(c => c != ' ' and c != '-')
    invariant every i in 0..letters.size { stands_for(written(typed)[i], letters[i]) }

    if character is not ' ' | '-' { letters.push(try letter_of(character)) }
  }

  letters
}

pub fn text_of(letters: [Letter]) -> Text {
  claim result.char_list() == letters

  var text = ""
  for letter in letters { text.push_char(letter) }
  text
}

// Joining rings and accents changes nothing in an answer that has no separate ones.
pub proof fn whole_letters_are_kept(typed: Str) {
  require every character in typed.char_list() {
    is_in_alphabet(character) or character is ' ' | '-'
  }

  claim unicode.nfc(typed) == typed

  bytes_of_latin_1(typed.bytes)
}

proof fn bytes_of_latin_1(text: [u8]) {
  require is_utf8(text), every point in utf8_chars(text) { point < 0x100 }
  claim every byte in text { byte < 0xcc }
  decreases text.size

  if text.size > 0 {
    bytes_of_latin_1(text[if text[0] < 0x80 { 1 } else { 2 }..])
  }
}

// Answers such as RÅG, RÄG and RAG never fill their squares alike.
pub proof fn answers_stay_distinct(a: Str, b: Str) {
  claim if spell(a) is some(letters) and spell(b) == letters {
    written(a).size == written(b).size and every i in 0..written(a).size {
      (written(a)[i] is 'Å' | 'å') == (written(b)[i] is 'Å' | 'å')
        and (written(a)[i] is 'Ä' | 'ä') == (written(b)[i] is 'Ä' | 'ä')
        and (written(a)[i] is 'Ö' | 'ö') == (written(b)[i] is 'Ö' | 'ö')
    }
  }
}
