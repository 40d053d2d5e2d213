// Finds what would make a draft impossible to print or to read, whatever its answers are.
import ./draft { Clue, Draft, Picture }
import ./grid { Arrow, Grid, Square }
import ./problem { Problem }
import ./wording

pub fn problems(draft: Draft, grid: Grid) -> List<Problem> {
  claim if result.is_empty() {
    every turn in draft.turns { grid.turns.get(turn.at) == turn.direction }
  }

  claim if result.is_empty() {
    every word in draft.prize {
      every at in word { grid.is_letter(at) }
    }
  }

  claim if result.is_empty() {
    every clue in draft.clues { is_legible(clue, grid) }
  }

  claim if result.is_empty() {
    every picture in draft.pictures { not is_empty(picture) }
  }

  of_title(draft.title)
    + of_pictures(draft.pictures, grid)
    + of_fillers(draft, grid)
    + of_clues(draft, grid)
    + of_turns(draft, grid)
    + of_numbers(draft, grid)
}

// Where a problem of the whole puzzle is shown.
const corner = Square { row: 1, column: 1 }

fn of_title(title: Str) -> List<Problem> {
  if wording.is_blank(title) { [Problem { at: corner, fault: :no_title }] } else { [] }
}

fn is_empty(picture: Picture) -> Bool {
  picture.image is none and wording.is_blank(picture.caption)
}

fn of_pictures(pictures: [Picture], grid: Grid) -> List<Problem> {
  claim if result.is_empty() {
    every picture in pictures { not is_empty(picture) }
  }

  var found = List<Problem>()
  for i, picture in pictures {
    block = picture.block()
    if not grid.has_block(block) { found.push(Problem { at: picture.at, fault: :off_grid }) }
    if pictures[..i].any(earlier => earlier.block().overlaps(block)) {
      found.push(Problem { at: picture.at, fault: :overlap })
    }

    if is_empty(picture) {
      found.push(Problem { at: picture.at, fault: :empty_picture })
    }
  }

  found
}

fn of_fillers(draft: Draft, grid: Grid) -> List<Problem> {
  var found = List<Problem>()
  for at in draft.fillers {
    if not grid.has(at) { found.push(Problem { at, fault: :off_grid }) }
    if grid.is_in_picture(at) or grid.clue_squares.has(at) {
      found.push(Problem { at, fault: :overlap })
    }
  }

  found
}

spec fn is_legible(clue: Clue, grid: Grid) -> Bool {
  grid.has(clue.at) and (not wording.is_blank(clue.text) or grid.is_in_picture(clue.at))
}

fn of_clues(draft: Draft, grid: Grid) -> List<Problem> {
  claim if result.is_empty() {
    every clue in draft.clues { is_legible(clue, grid) }
  }

  if draft.clues.is_empty() { return [Problem { at: corner, fault: :no_clues }] }

  var found = List<Problem>(), arrows = Set<(Square, Arrow)>()
  for clue in draft.clues {
    (at, arrow) = (clue.at, clue.arrow)
    if not grid.has(at) { found.push(Problem { at, fault: :off_grid }) }
    if arrows.has((at, arrow)) { found.push(Problem { at, fault: :repeated_arrow(arrow) }) }
    arrows.add((at, arrow))
    if wording.is_blank(clue.text) and not grid.is_in_picture(at) {
      found.push(Problem { at, fault: :no_text(arrow) })
    }
  }

  found
}

fn of_turns(draft: Draft, grid: Grid) -> List<Problem> {
  stray = draft.turns.filter(
    turn => not grid.is_letter(turn.at) or grid.turns.get(turn.at) != turn.direction
  )
  stray.map(turn => Problem { at: turn.at, fault: :stray_turn })
}

fn of_numbers(draft: Draft, grid: Grid) -> List<Problem> {
  claim if result.is_empty() {
    every at in draft.numbered_squares() { grid.is_letter(at) }
  }

  var found = List<Problem>(), numbered = Set<Square>()
  for i, at in draft.numbered_squares() {
    if not grid.is_letter(at) { found.push(Problem { at, fault: :stray_number(i + 1) }) }
    if numbered.has(at) { found.push(Problem { at, fault: :second_number(i + 1) }) }
    numbered.add(at)
  }

  found
}
