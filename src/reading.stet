// How a reader follows a draft's arrows, in README.md's words. Only claims use this. The rules down
// to `is_path` look at the draft alone: if they called grid.stet's code, one slip would change
// both.
import ./draft { Clue, Draft }
import ./grid { Direction, Grid, Square, Step }
import ./wording

pub spec fn has_square(draft: Draft, row: Int, column: Int) -> Bool {
  1 <= row <= draft.rows and 1 <= column <= draft.columns
}

pub spec fn has_clue(draft: Draft, row: Int, column: Int) -> Bool {
  any clue in draft.clues { clue.at.row == row and clue.at.column == column }
}

pub spec fn has_filler(draft: Draft, row: Int, column: Int) -> Bool {
  any filler in draft.fillers { filler.row == row and filler.column == column }
}

pub spec fn has_picture(draft: Draft, row: Int, column: Int) -> Bool {
  any picture in draft.pictures {
    0 <= row - picture.at.row < picture.rows and 0 <= column - picture.at.column < picture.columns
  }
}

// Every square holds a letter, unless a clue, a picture or a filler is on it.
pub spec fn holds_letter(draft: Draft, row: Int, column: Int) -> Bool {
  has_square(draft, row, column)
    and not has_clue(draft, row, column)
    and not has_picture(draft, row, column)
    and not has_filler(draft, row, column)
}

// Whether each clue is in the grid and gives a reader something to go on: its own text, or else a
// picture's image or caption.
pub spec fn has_legible_clues(draft: Draft) -> Bool {
  (every clue in draft.clues {
    has_square(draft, clue.at.row, clue.at.column)
      and (not wording.is_blank(clue.text) or has_picture(draft, clue.at.row, clue.at.column))
  })
    and every picture in draft.pictures {
      picture.image is not none or not wording.is_blank(picture.caption)
    }
}

// How a square is drawn until it has a letter.
pub spec fn symbol(draft: Draft, row: Int, column: Int) -> Char {
  if has_picture(draft, row, column) { return '*' }
  if has_clue(draft, row, column) { return '#' }
  if has_filler(draft, row, column) { '-' } else { '.' }
}

// Where a reader is about to write, which may be outside the grid, and which way they're going.
pub spec data Pen { row: Int, column: Int, heading: Direction }

pub spec fn start(clue: Clue) -> Pen {
  (row, column) = (Int(clue.at.row), Int(clue.at.column))
  match clue.arrow {
    :right => Pen { row, column: column + 1, heading: :right }
    :down => Pen { row: row + 1, column, heading: :down }
    :right_down => Pen { row, column: column + 1, heading: :down }
    :left_down => Pen { row, column: column - 1, heading: :down }
    :down_right => Pen { row: row + 1, column, heading: :right }
    :up_right => Pen { row: row - 1, column, heading: :right }
  }
}

pub spec fn after(step: Step) -> Pen {
  match step.onward {
    :right => Pen { row: step.square.row, column: step.square.column + 1, heading: :right }
    :down => Pen { row: step.square.row + 1, column: step.square.column, heading: :down }
  }
}

// An answer keeps its heading, unless the square has a turn.
pub spec fn leaves(draft: Draft, square: Square, heading: Direction, onward: Direction) -> Bool {
  if any turn in draft.turns { turn.at == square } {
    any turn in draft.turns { turn.at == square and turn.direction == onward }
  } else {
    onward == heading
  }
}

// An answer goes on if the pen is in a letter square, and otherwise it ends.
pub spec fn is_next(draft: Draft, pen: Pen, next: Step?) -> Bool {
  step = next else return not holds_letter(draft, pen.row, pen.column)
  holds_letter(draft, pen.row, pen.column)
    and step.square.row == pen.row
    and step.square.column == pen.column
    and leaves(draft, step.square, pen.heading, step.onward)
}

// Whether `path` is just the squares in which a reader writes the clue's answer, in order.
pub spec fn is_path(draft: Draft, clue: Clue, path: [Step]) -> Bool {
  is_next(draft, start(clue), path.first())
    and every i in 0..path.size { is_next(draft, after(path[i]), path.get(i + 1)) }
}

// Whether the grid has the draft's letter squares and turns.
pub spec fn is_grid(draft: Draft, grid: Grid) -> Bool {
  (every square: Square {
    grid.is_letter(square) == holds_letter(draft, square.row, square.column)
  })
    and every square: Square {
      every heading: Direction {
        leaves(draft, square, heading, grid.turns.get(square) else heading)
      }
    }
}

pub proof fn traced_is_path(draft: Draft, grid: Grid, clue: Clue, path: [Step]) {
  require is_grid(draft, grid), grid.leads_along(clue.at, clue.arrow, path)
  claim is_path(draft, clue, path)

  prove is_next(draft, start(clue), path.first())
  prove every i in 0..path.size { is_next(draft, after(path[i]), path.get(i + 1)) }
}
