// Which puzzles are copies of each other.
import ./alphabet { Letter }
import ./crossword { Crossword }
import ./grid { max_side, Square }

spec fn letter_in(filled: Crossword, row: Int, column: Int) -> Letter? {
  if not (1 <= row <= max_side and 1 <= column <= max_side) { return none }
  filled.letter_at(Square { row, column })
}

// Whether each letter of `a` lands on the same letter of `b`, if it's slid this far.
spec fn lands_on(a: Crossword, b: Crossword, down: Int, right: Int) -> Bool {
  every square: Square {
    if a.letter_at(square) is some(letter) {
      letter_in(b, square.row + down, square.column + right) == letter
    }
  }
}

// Puzzles are copies if there's such a slide, with no letter left over in either.
pub spec fn slides_onto(a: Crossword, b: Crossword, down: Int, right: Int) -> Bool {
  lands_on(a, b, down, right) and lands_on(b, a, -down, -right)
}
