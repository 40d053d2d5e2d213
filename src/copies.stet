// Which puzzles are copies of each other.
import sha256
import ./alphabet { Letter }
import ./crossword { Crossword }
import ./grid { Block, max_side, Square }

// Copies have the same hash. Any code can search an index, so it has this and not the letters.
pub type GridHash = [u8; 32]

pub fn hash_of(filled: Crossword) -> GridHash { sha256.sha256(cropped(filled).join(['\n'])) }

// The smallest block that holds the letters, with a byte for each, and 0 for any other square.
fn cropped(filled: Crossword) -> List<List<u8>> {
  Block { at, rows, columns } = bounds(filled) else return []
  List.filled_by(rows, i => List.filled_by(columns, j => {
    letter = filled.letter_at(Square { row: at.row + i, column: at.column + j }) else return u8(0)
    u8(Int(letter))
  }))
}

// Returns none if there are no letters.
fn bounds(filled: Crossword) -> Block? {
  claim every square: Square {
    if filled.letter_at(square) is not none { result is some(block) and block.covers(square) }
  }

  claim if result is some(block) { touches_each_side(filled, block) }

  squares = filled.filled_squares()
  (rows, columns) = (squares.map(square => square.row), squares.map(square => square.column))
  at = Square { row: try rows.min(), column: try columns.min() }
  Block { at, rows: try rows.max() - at.row + 1, columns: try columns.max() - at.column + 1 }
}

spec fn touches_each_side(filled: Crossword, block: Block) -> Bool {
  (any square: Square {
    filled.letter_at(square) is not none and square.row == block.at.row
  })
    and (any square: Square {
      filled.letter_at(square) is not none and square.column == block.at.column
    })
    and (any square: Square {
      filled.letter_at(square) is not none and square.row == block.at.row + block.rows - 1
    })
    and (any square: Square {
      filled.letter_at(square) is not none and square.column == block.at.column + block.columns - 1
    })
}

spec fn letter_in(filled: Crossword, row: Int, column: Int) -> Letter? {
  if not (1 <= row <= max_side and 1 <= column <= max_side) { return none }
  filled.letter_at(Square { row, column })
}

// Whether each letter of `a` lands on the same letter of `b`, if it's slid this far.
spec fn lands_on(a: Crossword, b: Crossword, down: Int, right: Int) -> Bool {
  every square: Square {
    if a.letter_at(square) is some(letter) {
      letter_in(b, square.row + down, square.column + right) == letter
    }
  }
}

// Puzzles are copies if there's such a slide, with no letter left over in either.
pub spec fn slides_onto(a: Crossword, b: Crossword, down: Int, right: Int) -> Bool {
  lands_on(a, b, down, right) and lands_on(b, a, -down, -right)
}

pub proof fn copies_hash_alike(a: Crossword, b: Crossword, down: Int, right: Int) {
  require slides_onto(a, b, down, right)
  claim hash_of(a) == hash_of(b)

  bounds_slide(a, b, down, right)
  prove every row: Int, column: Int {
    letter_in(a, row, column) == letter_in(b, row + down, column + right)
  }

  prove every i, line in cropped(a) { line == cropped(b)[i] }
  prove cropped(a) == cropped(b)
}

proof fn bounds_slide(a: Crossword, b: Crossword, down: Int, right: Int) {
  require slides_onto(a, b, down, right)
  claim (bounds(a) is none) == (bounds(b) is none)
  claim if bounds(a) is some(from) and bounds(b) is some(to) {
    to.rows == from.rows
      and to.columns == from.columns
      and to.at.row == from.at.row + down
      and to.at.column == from.at.column + right
  }
}
