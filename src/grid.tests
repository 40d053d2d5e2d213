fn at(row: Ordinal, column: Ordinal) -> Square { Square { row, column } }

// Writes each square as its row and then its column.
fn traced(grid: Grid, origin: Square, arrow: Arrow) -> Text {
  grid.trace(origin, arrow).map(step => "{step.square.row}{step.square.column}").join(" ")
}

test "each arrow starts beside its clue, and runs to the edge" {
  grid = Grid { rows: 4, columns: 4, clue_squares: Set.of([at(2, 2)]) }
  expect traced(grid, at(2, 2), :right) == "23 24"
  expect traced(grid, at(2, 2), :down) == "32 42"
  expect traced(grid, at(2, 2), :right_down) == "23 33 43"
  expect traced(grid, at(2, 2), :left_down) == "21 31 41"
  expect traced(grid, at(2, 2), :down_right) == "32 33 34"
  expect traced(grid, at(2, 2), :up_right) == "12 13 14"
}

test "an answer ends at a clue, a filler or a picture" {
  open = Grid { rows: 2, columns: 6 }
  grid = match each(0..3) {
    0 => Grid { ..open, clue_squares: Set.of([at(2, 4)]) }
    1 => Grid { ..open, fillers: Set.of([at(2, 4)]) }
    else => Grid { ..open, pictures: [Block { at: at(1, 4), rows: 2, columns: 1 }] }
  }

  expect traced(grid, at(2, 1), :right) == "22 23"
  expect traced(grid, at(2, 3), :right) == ""
  expect traced(grid, at(2, 4), :right) == "25 26"
}

test "an arrow that points off the grid leads nowhere" {
  grid = Grid { rows: 50, columns: 50 }
  expect traced(grid, at(1, 1), each(:left_down, :up_right)) == ""
  expect traced(grid, at(50, 50), each(:right, :down, :right_down, :down_right)) == ""
}

test "an answer follows each turn on its way" {
  turns = Map<Square, Direction>.of_pairs([(at(1, 3), :down), (at(3, 3), :right)])
  grid = Grid { rows: 4, columns: 4, turns }
  expect traced(grid, at(1, 1), :right) == "12 13 23 33 34"
  expect traced(grid, at(3, 1), :right) == "32 33 34"
}
