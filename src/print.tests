import ./alphabet { Letter }
import ./samples { prize_boat }
import ./sketches { Sketch }

test "a blank is the same whatever the answers are" (letters: [Letter; 6], length: u8) {
  var other = prize_boat()
  for i, letter in letters { other.clues[i].answer = "{letter}".repeat(1 + length % 9) }
  expect blank(other) == blank(prize_boat())
}

// The claims say nothing of a call that panics.
test "any finished grid can be printed, and its solution is its blank filled in" (drawn: Sketch) {
  sketch = drawn.finished()
  (empty, filled) = (blank(sketch.draft()).grid, solved(sketch.draft()).grid)
  for Square { row, column } in sketch.squares() {
    symbols = (empty[row - 1].char_list()[column - 1], filled[row - 1].char_list()[column - 1])
    if sketch.letter(row, column) is some(letter) {
      expect symbols.0 == '.' and symbols.1 == letter
    } else {
      expect symbols.0 is '*' | '#' | '-' and symbols.1 == symbols.0
    }
  }
}
