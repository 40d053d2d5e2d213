// What can be wrong with a draft.
import ./alphabet { Letter }
import ./grid { Arrow, Square }

pub data Problem { at: Square, fault: Fault }

pub type Fault =
  | wrong_length(arrow: Arrow, squares: Int, letters: Int)
  | unclued
  | crossing(letters: List<Letter>)
