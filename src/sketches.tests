// Generated puzzles, with every kind of arrow, turns, pictures and a prize. A sketch is a filled
// grid, which is turned into a draft by reading it as README.md describes. None of this may call
// grid.stet or crossword.stet, which it's there to check.
import ./alphabet { Letter }
import ./draft { Clue, Draft, Picture, Turn }
import ./grid { Arrow, Direction, Square }
import ./samples { at }

type UpToSix = Int where 1 <= it <= 6
type UpToThree = Int where 1 <= it <= 3

// There are three cases of plain letters, so that most squares have one.
type Cell = letter | another_letter | third_letter | turn(Direction) | clues | filler

data Spot { row: UpToSix, column: UpToSix }
data Photo { corner: Spot, rows: UpToThree, columns: UpToThree }

// The grid is cut out of 6 by 6 squares. What doesn't fit in it is left out.
pub data Sketch {
  rows_cut: UpToSix,
  columns_cut: UpToSix,
  cells: [[Cell; 6]; 6],
  letters: [[Letter; 6]; 6],
  photos: [Photo?; 2],
  prize: [[Spot; 3]; 2],
}

fn Sketch.rows(self) -> Int { 7 - @rows_cut }
fn Sketch.columns(self) -> Int { 7 - @columns_cut }

fn Photo.squares(self) -> List<(Int, Int)> {
  List.filled_by(@rows * @columns, i => (@corner.row + i / @columns, @corner.column + i % @columns))
}

fn Sketch.is_inside(self, row: Int, column: Int) -> Bool {
  1 <= row <= @rows() and 1 <= column <= @columns()
}

fn Sketch.fitting_photos(self) -> List<Photo> {
  var kept = List<Photo>()
  for drawn in @photos {
    photo = drawn else continue
    is_free = photo.squares().all(((row, column)) => {
      @is_inside(row, column) and not kept.any(other => other.squares().has((row, column)))
    })

    if is_free { kept.push(photo) }
  }

  kept
}

fn Sketch.is_in_photo(self, row: Int, column: Int) -> Bool {
  @fitting_photos().any(photo => photo.squares().has((row, column)))
}

pub fn Sketch.letter(self, row: Int, column: Int) -> Letter? {
  if not @is_inside(row, column) or @is_in_photo(row, column) { return none }
  if @cells[row - 1][column - 1] is :clues | :filler { return none }
  @letters[row - 1][column - 1]
}

fn Sketch.walk(self, row: Int, column: Int, heading: Direction) -> List<Square> {
  if @letter(row, column) is none { return [] }
  onward = if @cells[row - 1][column - 1] is :turn(direction) { direction } else { heading }
  rest = if onward is :right {
    @walk(row, column + 1, onward)
  } else {
    @walk(row + 1, column, onward)
  }

  [at(row, column)] + rest
}

// The squares that an arrow leads through.
pub fn Sketch.path(self, from: Square, arrow: Arrow) -> List<Square> {
  Square { row, column } = from
  match arrow {
    :right => @walk(row, column + 1, :right)
    :down => @walk(row + 1, column, :down)
    :right_down => @walk(row, column + 1, :down)
    :left_down => @walk(row, column - 1, :down)
    :down_right => @walk(row + 1, column, :right)
    :up_right => @walk(row - 1, column, :right)
  }
}

pub fn Sketch.squares(self) -> List<Square> {
  List.filled_by(@rows() * @columns(), i => at(1 + i / @columns(), 1 + i % @columns()))
}

pub fn Sketch.word(self, squares: [Square]) -> Text {
  squares.map(square => "{@letter(square.row, square.column) else '?'}").join("")
}

// A clue square or a picture has every arrow that leads anywhere. A clue square with none becomes a
// filler.
pub fn Sketch.draft(self) -> Draft {
  var draft = Draft { title: "Kryss", rows: @rows(), columns: @columns() }
  for Photo { corner, rows, columns } in @fitting_photos() {
    draft.pictures.push(Picture { at: at(corner.row, corner.column), rows, columns, caption: "Vy" })
  }

  for square in @squares() {
    cell = @cells[square.row - 1][square.column - 1]
    is_in_photo = @is_in_photo(square.row, square.column)
    if cell is :turn(direction) and not is_in_photo {
      draft.turns.push(Turn { at: square, direction })
    }

    arrows = Arrow.all.filter(arrow => not @path(square, arrow).is_empty())
    if not arrows.is_empty() and (cell is :clues or (is_in_photo and cell is not :filler)) {
      for arrow in arrows {
        text = if is_in_photo { "" } else { "Ledtråd" }
        draft.clues.push(Clue { at: square, arrow, text, answer: @word(@path(square, arrow)) })
      }
    } else if cell is :clues | :filler and not is_in_photo {
      draft.fillers.push(square)
    }
  }

  for spots in @prize {
    var word = List<Square>()
    for Spot { row, column } in spots {
      is_numbered = draft.prize.any(earlier => earlier.has(at(row, column)))
      if @letter(row, column) is not none and not is_numbered { word.push_unique(at(row, column)) }
    }

    if not word.is_empty() { draft.prize.push(word) }
  }

  draft
}

// The letter squares that no arrow of the draft leads through.
pub fn Sketch.unclued(self) -> List<Square> {
  clued = @draft().clues.flat_map(clue => @path(clue.at, clue.arrow))
  @squares()
    .filter(square => @letter(square.row, square.column) is not none and not clued.has(square))
}

// Turns the unclued squares into clue squares until there are none, as a setter would.
pub fn Sketch.finished(self) -> Sketch {
  square = @unclued().first() else return self
  var mended = copy self
  mended.cells[square.row - 1][square.column - 1] = :clues
  mended.finished()
}

pub data Retouch { spot: Spot, cell: Cell, letter: Letter }

// The same sketch with one square drawn again.
pub fn Sketch.retouched(self, retouch: Retouch) -> Sketch {
  Retouch { spot, cell, letter } = retouch
  var changed = copy self
  changed.cells[spot.row - 1][spot.column - 1] = cell
  changed.letters[spot.row - 1][spot.column - 1] = letter
  changed
}
