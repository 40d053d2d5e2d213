// Puzzles for the tests.
import codec
import unicode
import ./alphabet { Letter }
import ./draft { Answer, Clue, Draft, Picture }
import ./grid { Arrow, Block, Ordinal, Square }
import ./wording { Line }

pub fn at(row: Ordinal, column: Ordinal) -> Square { Square { row, column } }

pub fn clue(at: Square, arrow: Arrow, text: Line, answer: Answer) -> Clue {
  Clue { at, arrow, text, answer }
}

// The stars are a picture, each # has clues, and the dash is a filler.
//
//     * * # B #
//     * * R Å G
//     # S Ä T E
//     # Ö V - R
pub fn boat() -> Draft {
  Draft {
    title: "Båtkrysset",
    rows: 4,
    columns: 5,
    pictures: [Picture { at: at(1, 1), rows: 2, columns: 2, caption: "Sädesslag" }],
    clues: [
      clue(at(2, 2), :right, "", "råg"),
      clue(at(1, 3), :down, "Mickel", "räv"),
      clue(at(1, 3), :right_down, "Har köl", "båt"),
      clue(at(1, 5), :down, "Skänker", "ger"),
      clue(at(3, 1), :right, "Sittplats", "säte"),
      clue(at(4, 1), :right, "Utrop av besvikelse", "öv"),
    ],
    fillers: [at(4, 4)],
  }
}

// The same grid, with the prize phrase GRÖT ÄR.
pub fn prize_boat() -> Draft {
  Draft { ..boat(), prize: [[at(2, 5), at(2, 3), at(4, 2), at(3, 4)], [at(3, 3), at(4, 5)]] }
}

// The same grid, with README.md's prize phrase, SÖT.
pub fn readme_boat() -> Draft { Draft { ..boat(), prize: [[at(3, 2), at(4, 2), at(3, 4)]] } }

// The same grid, whose picture is the image "field".
pub fn illustrated_boat() -> Draft {
  var draft = boat()
  draft.pictures[0].image = "field"
  draft
}

// A boat with another grid. `letter` takes the place of the B, which isn't crossed or numbered.
pub fn varied(take draft: Draft, letter: Letter) -> Draft {
  draft.clues[2].answer = "{letter}åt"
  draft
}

// The same puzzle with rows and columns of fillers around it.
pub fn padded(
  take draft: Draft,
  top: Size = 0,
  left: Size = 0,
  bottom: Size = 0,
  right: Size = 0,
) -> Draft {
  for edit one in draft.clues { one.at = slid(one.at, top, left) }
  for edit picture in draft.pictures { picture.at = slid(picture.at, top, left) }
  for edit turn in draft.turns { turn.at = slid(turn.at, top, left) }
  for edit filler in draft.fillers { filler = slid(filler, top, left) }
  for edit word in draft.prize {
    for edit square in word { square = slid(square, top, left) }
  }

  inside = Block { at: at(top + 1, left + 1), rows: draft.rows, columns: draft.columns }
  draft.rows += top + bottom
  draft.columns += left + right
  draft.fillers += draft.grid().squares().filter(square => not inside.covers(square))
  draft
}

fn slid(square: Square, down: Size, right: Size) -> Square {
  at(square.row + down, square.column + right)
}

// A clue and its answer, with no prize. It has as few words as can be, since `two_worlds` tries
// each word of its scene in every request.
pub fn plain_row(answer: Answer, text: Line = "Kryss") -> Draft {
  letters = answer.replace(" ", "").char_count()
  Draft {
    title: "Kryss",
    rows: 1,
    columns: 1 + letters,
    clues: [clue(at(1, 1), :right, text, answer)],
  }
}

// The same, with the answer as its prize phrase.
pub fn prize_row(answer: Answer) -> Draft {
  var draft = plain_row(answer), column = 2
  for word in answer.words() {
    draft.prize.push(List.filled_by(word.char_count(), i => at(1, column + i)))
    column += word.char_count()
  }

  draft
}

// A draft that has these texts and answers, one on each row, and isn't meant to be sound.
pub fn with_clues(pairs: [(Line, Answer)]) -> Draft {
  clues = List.filled_by(pairs.size, i => clue(at(i + 1, 1), :right, pairs[i].0, pairs[i].1))
  Draft { title: "Kryss", rows: 10, columns: 10, clues }
}

// One pixel.
pub fn png() -> List<u8> {
  encoded = "iVBORw0KGgoAAAANSUhEUgAAAAEAAAABCAYAAAAfFcSJAAAADUlEQVR42mNk+M9QDwADhgGAWjR9awAAAABJRU5ErkJggg=="
  codec.from_base64(encoded) else panic("that's base64")
}

// These three are just the start of a file, which is all that the server looks at.
pub fn jpeg() -> List<u8> {
  [0xFF, 0xD8, 0xFF, 0xE0, 0, 16, 'J', 'F', 'I', 'F', 0, 1, 1, 0, 0, 1]
}

pub fn webp() -> List<u8> { copy "RIFF\u{1A}\0\0\0WEBPVP8L".bytes }
pub fn gif() -> List<u8> { copy "GIF89a\u{1}\0\u{1}\0\0\0\0".bytes }

// Every character that has a Unicode property, such as White_Space.
pub fn characters_with(property: Str) -> List<Char> {
  ranges = unicode.property_ranges(property) else panic("that's a property")
  var characters = List<Char>()
  for i in 0..ranges.size by 2 {
    for point in ranges[i]..=ranges[i + 1] {
      characters.push(Char.of(u32(point)) else panic("that's a character"))
    }
  }

  characters
}

// Whatever leaves no ink on a page. The last is the Braille pattern that has no dots.
pub fn invisible_characters() -> List<Char> {
  ["White_Space", "Default_Ignorable_Code_Point", "Cc"].flat_map(name => characters_with(name))
    + ['\u{2800}']
}
