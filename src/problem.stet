// What can be wrong with a draft.
import ./alphabet { Letter }
import ./grid { Arrow, Square }

pub data Problem { at: Square, fault: Fault }

pub type Fault =
  | no_title
  | off_grid
  | overlap
  | empty_picture
  | no_clues
  | no_text(arrow: Arrow)
  | repeated_arrow(arrow: Arrow)
  | stray_turn
  | stray_number(number: Int)
  | second_number(number: Int)
  | wrong_length(arrow: Arrow, squares: Int, letters: Int)
  | unclued
  | crossing(letters: List<Letter>)

// A code for programs, and a sentence for the setter.
pub fn Fault.describe(self) -> (Text, Text) {
  match self {
    :no_title => ("no_title", "The title has nothing that can be read.")
    :off_grid => ("off_grid", "This doesn't fit inside the grid.")
    :overlap => ("overlap", "Something else already covers this.")
    :empty_picture => ("empty_picture", "A picture needs an image or a caption.")
    :no_clues => ("no_clues", "The puzzle has no clues.")
    :no_text(arrow) =>
      ("no_text", "The {arrow.name} clue needs a text, since it isn't in a picture.")
    :repeated_arrow(arrow) => ("repeated_arrow", "Two clues here have the arrow {arrow.name}.")
    :stray_turn => ("stray_turn", "A turn has to be in a letter square, and point one way.")
    :stray_number(number) => ("stray_number", "Prize number {number} isn't in a letter square.")
    :second_number(number) =>
      ("second_number", "Prize number {number} is in a square that already has one.")
    :wrong_length(arrow, squares, letters) => {
      (room, needed) =
        (squares.with_noun("square", "squares"), letters.with_noun("letter", "letters"))
      ("wrong_length", "The {arrow.name} arrow leads through {room}, but its answer has {needed}.")
    }
    :unclued => ("unclued", "No clued answer goes through this square.")
    :crossing(letters) => {
      listed = letters.map(letter => "{letter}").join(" and ")
      ("crossing", "The answers that cross here have {listed}.")
    }
  }
}
