// What can be wrong with a draft.
import ./alphabet { Letter }
import ./grid { Arrow, Square }

pub data Problem { at: Square, fault: Fault }

pub type Fault =
  | off_grid
  | overlap
  | no_clues
  | no_text(arrow: Arrow)
  | repeated_arrow(arrow: Arrow)
  | stray_turn
  | stray_number(number: Int)
  | second_number(number: Int)
  | wrong_length(arrow: Arrow, squares: Int, letters: Int)
  | unclued
  | crossing(letters: List<Letter>)
