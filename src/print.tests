import ./alphabet { Letter }
import ./samples { prize_boat }

test "a blank is the same whatever the answers are" (letters: [Letter; 6], length: u8) {
  var other = prize_boat()
  for i, letter in letters { other.clues[i].answer = "{letter}".repeat(1 + length % 9) }
  expect blank(other) == blank(prize_boat())
}
