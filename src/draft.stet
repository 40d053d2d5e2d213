// A puzzle as its setter writes it. A draft can be saved however unfinished it is, so these types
// only limit its size. crossword.stet says what's wrong with one.
import json { Json }
import ./alphabet { Letter }
import ./grid { Arrow, Block, Direction, Grid, Ordinal, Square }
import ./reading
import ./wording { Line, Title }

pub type Answer = Text
  where it.size <= 300 and is_spelled(it),
    "must have letters from A to Ö, and otherwise only spaces and hyphens"

fn is_spelled(answer: Str) -> Bool {
  alphabet.spell(answer) is some(letters) and not letters.is_empty()
}

// Several clues can share a square. One that's in a picture needs no text.
pub data Clue { at: Square, arrow: Arrow, text: Line = "", answer: Answer }

pub fn Clue.letters(self) -> List<Letter> {
  claim alphabet.is_spelling(@answer, result)

  alphabet.spell(@answer) else panic("an Answer can be spelled")
}

const name_characters = ascii_set_where(c => c is 'a'..='z' | '0'..='9' | '-' | '_')

pub type ImageName = Text
  where 1 <= it.size <= 64 and it.skip(0, name_characters) == it.size,
    "must have 1 to 64 of a to z, digits, hyphens and underscores"

pub data Picture {
  at: Square,
  rows: Ordinal,
  columns: Ordinal,
  caption: Line = "",
  image: ImageName? = none,
}

pub fn Picture.block(self) -> Block { Block { at: @at, rows: @rows, columns: @columns } }

pub data Turn { at: Square, direction: Direction }

pub type Clues = List<Clue> where it.size <= 2_000, "must have at most 2,000 clues"
pub type Pictures = List<Picture> where it.size <= 50, "must have at most 50 pictures"
pub type Squares = List<Square> where it.size <= 2_500, "must have at most 2,500 squares"
pub type Turns = List<Turn> where it.size <= 2_500, "must have at most 2,500 turns"

pub type PrizeWord = List<Square> where 1 <= it.size <= 100, "must have 1 to 100 squares"
pub type Prize = List<PrizeWord> where it.size <= 50, "must have at most 50 words"

// `fillers` are squares that are left empty. `prize` has the squares of each word of the prize
// phrase, and is empty if the puzzle has no contest.
pub data Draft {
  title: Title,
  rows: Ordinal,
  columns: Ordinal,
  clues: Clues = [],
  pictures: Pictures = [],
  fillers: Squares = [],
  turns: Turns = [],
  prize: Prize = [],
}

pub Draft is Json

pub fn Draft.grid(self) -> Grid {
  claim reading.is_grid(self, result)
  claim every square: Square {
    (result.symbol(square) else '.') == reading.symbol(self, square.row, square.column)
  }

  Grid {
    rows: @rows,
    columns: @columns,
    pictures: @pictures.map(picture => picture.block()),
    clue_squares: Set.of(@clues.map(clue => clue.at)),
    fillers: Set.of(@fillers),
    turns: Map.of(@turns, turn => (turn.at, turn.direction)),
  }
}

// The answers of at least `min_letters`, as they're spelled in the grid.
pub fn Draft.answers(self, min_letters: Int) -> List<Text> {
  @clues.filter_map(clue => {
    letters = clue.letters()
    if letters.size >= min_letters { alphabet.text_of(letters) } else { none }
  })
}

pub fn Draft.has_prize(self) -> Bool { not @prize.is_empty() }

// The squares are numbered from 1, straight through the words of the phrase.
pub fn Draft.numbered_squares(self) -> List<Square> {
  claim result == @prize.flat_map(word => word)
  claim every word in @prize {
    every square in word { result.has(square) }
  }

  var squares = List<Square>()
  for word in @prize { squares.extend(word) }
  squares
}
