// The squares of a grid, and how an arrow leads through them. Nothing here knows any answer, so an
// arrow is traced just as a reader of the blank grid would trace it.
import json { Json }

pub const max_side = 50

// A number of rows or columns, or the position of one. The top left square is row 1, column 1.
pub type Ordinal = Int where 1 <= it <= max_side

pub data Square { row: Ordinal, column: Ordinal }
pub Square is Json

// Returns none if no grid has such a square.
fn Square.moved(self, down: Int, right: Int) -> Square? {
  Square { row: try Ordinal.of(@row + down), column: try Ordinal.of(@column + right) }
}

pub type Direction = right | down
pub Direction is Json

fn Square.next(self, direction: Direction) -> Square? {
  match direction {
    :right => @moved(0, 1)
    :down => @moved(1, 0)
  }
}

// A bent arrow is named for the side that it leaves its square by, and then the way that it points.
pub table Arrow | down_by: Int | right_by: Int | reads: Direction {
  right         | 0            | 1             | :right
  down          | 1            | 0             | :down
  right_down    | 0            | 1             | :down
  left_down     | 0            | -1            | :down
  down_right    | 1            | 0             | :right
  up_right      | -1           | 0             | :right
}

pub Arrow is Json

fn Arrow.target(self, origin: Square) -> Square? { origin.moved(@down_by, @right_by) }

// The squares that a picture covers, from its top left one.
pub data Block { at: Square, rows: Ordinal, columns: Ordinal }

pub fn Block.covers(self, square: Square) -> Bool {
  @at.row <= square.row < @at.row + @rows and @at.column <= square.column < @at.column + @columns
}

pub fn Block.overlaps(self, other: Block) -> Bool {
  // If they share any square, they share this one.
  corner = Square { row: max(@at.row, other.at.row), column: max(@at.column, other.at.column) }
  @covers(corner) and other.covers(corner)
}

// A square holds a letter unless something else is on it. `turns` are the letter squares that have
// a small arrow of their own, which every answer that gets there follows.
pub data Grid {
  rows: Ordinal,
  columns: Ordinal,
  pictures: List<Block> = [],
  clue_squares: Set<Square> = Set(),
  fillers: Set<Square> = Set(),
  turns: Map<Square, Direction> = Map(),
}

pub fn Grid.has(self, square: Square) -> Bool { square.row <= @rows and square.column <= @columns }

pub fn Grid.has_block(self, block: Block) -> Bool {
  block.at.moved(block.rows - 1, block.columns - 1) is some(last) and @has(last)
}

pub fn Grid.squares(self) -> List<Square> {
  claim every square: Square { result.has(square) == @has(square) }

  var squares = List<Square>()
  for row in 1..@rows + 1 {
    for column in 1..@columns + 1 { squares.push(Square { row, column }) }
  }

  squares
}

pub fn Grid.is_in_picture(self, square: Square) -> Bool {
  @pictures.any(picture => picture.covers(square))
}

pub fn Grid.is_letter(self, square: Square) -> Bool {
  @has(square) and not (@clue_squares.has(square) or @fillers.has(square) or @is_in_picture(square))
}

// What's drawn in a square that holds no letter.
pub fn Grid.symbol(self, square: Square) -> Char? {
  if @is_in_picture(square) { return '*' }
  if @clue_squares.has(square) { return '#' }
  if @fillers.has(square) { '-' } else { none }
}

// The character that a drawing has for a square.
pub spec fn drawn_at(drawing: [Text], square: Square) -> Char? {
  (try drawing.get(square.row - 1)).char_list().get(square.column - 1)
}

// Draws each row as a text with one character for each square.
pub fn Grid.draw(self, letter_at: pure fn(Square) -> Char?) -> List<Text> {
  claim result.size == @rows and every line in result { line.char_list().size == @columns }
  claim every square: Square {
    if @has(square) {
      drawn_at(result, square) == (@symbol(square) else letter_at(square) else '.')
    }
  }

  List.filled_by(@rows, i => @draw_row(i + 1, letter_at))
}

fn Grid.draw_row(self, row: Ordinal, letter_at: pure fn(Square) -> Char?) -> Text {
  claim result.char_list().size == @columns
  claim every square: Square {
    if square.row == row and square.column <= @columns {
      result.char_list()[square.column - 1] == (@symbol(square) else letter_at(square) else '.')
    }
  }

  var line = ""
  for column in 1..@columns + 1 {
    square = Square { row, column }
    line.push_char(@symbol(square) else letter_at(square) else '.')
  }

  line
}

// One square of an answer, and the way that the answer goes on from there.
pub data Step { square: Square, onward: Direction }

// The step onto `square` for an answer that's heading that way, or none if the answer ends before.
fn Grid.step(self, square: Square?, heading: Direction) -> Step? {
  reached = try square
  if @is_letter(reached) {
    Step { square: reached, onward: @turns.get(reached) else heading }
  } else {
    none
  }
}

fn Grid.first_step(self, origin: Square, arrow: Arrow) -> Step? {
  @step(arrow.target(origin), arrow.reads)
}

fn Grid.step_after(self, last: Step) -> Step? { @step(last.square.next(last.onward), last.onward) }

// Whether `path` is all of the arrow's answer: it starts where the arrow points, never skips a
// square, and only ends where the letter squares do.
pub spec fn Grid.leads_along(self, origin: Square, arrow: Arrow, path: [Step]) -> Bool {
  @first_step(origin, arrow) == path.first()
    and every i in 0..path.size { @step_after(path[i]) == path.get(i + 1) }
}

// The path is empty if the arrow doesn't point at a letter square.
pub fn Grid.trace(self, origin: Square, arrow: Arrow) -> List<Step> {
  claim @leads_along(origin, arrow, result)
  claim every step in result { @is_letter(step.square) }

  var path = List<Step>(), ahead = @first_step(origin, arrow)
  loop {
    invariant @first_step(origin, arrow) == (path.first() else ahead)
    invariant every i in 0..path.size { @step_after(path[i]) == (path.get(i + 1) else ahead) }

    step = ahead else return path
    path.push(step)
    ahead = @step_after(step)
  }
}
