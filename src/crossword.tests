import ./draft { Answer, Turn }
import ./samples { at, boat, clue, prize_boat }
import ./sketches { Sketch }

fn problems_with_answer(index: Int, answer: Answer) -> List<Problem> {
  var draft = boat()
  draft.clues[index].answer = answer
  check(draft).problems
}

test "a sound draft has a letter in each letter square, and in no other" {
  crossword = check(boat())
  expect crossword.is_sound()
  letters = crossword.grid.squares().filter_map(square => crossword.letter_at(square))
  expect alphabet.text_of(letters) == "BRÅGSÄTEÖVR"
}

test "Å crosses neither A, Ä nor Ö" {
  (answer, letter) = each(("rag", 'A'), ("räg", 'Ä'), ("rög", 'Ö'))
  expect problems_with_answer(0, answer)
    == [Problem { at: at(2, 4), fault: :crossing([letter, 'Å']) }]
}

test "Å crosses an A with a separate ring" { expect problems_with_answer(0, "RA\u{30A}G") == [] }

test "an answer that's too short or too long is one problem" {
  (answer, letters) = each(("bo", 2), ("skepp", 5))
  expect problems_with_answer(2, answer)
    == [Problem { at: at(1, 3), fault: :wrong_length(:right_down, 3, letters) }]
}

test "an arrow has to point at a letter square" {
  var draft = boat()
  draft.clues.push(clue(at(4, 1), :down, "Utanför", "ute"))
  expect check(draft).problems == [Problem { at: at(4, 1), fault: :wrong_length(:down, 0, 3) }]
}

test "a square that no answer goes through is a problem" {
  var draft = boat()
  _ = draft.clues.remove(2)
  expect check(draft).problems == [Problem { at: at(1, 4), fault: :unclued }]
}

test "an answer that turns onto its crossing has to agree with it" {
  var draft = boat()
  draft.turns.push(Turn { at: at(2, 5), direction: :down })
  draft.clues[0].answer = "råger"
  expect check(draft).is_sound()

  draft.clues[0].answer = "rågen"
  expect check(draft).problems == [Problem { at: at(4, 5), fault: :crossing(['N', 'R']) }]
}

test "a draft with a faulty layout isn't sound, though its answers fit" {
  var draft = boat()
  draft.clues[3].text = ""
  expect not check(draft).is_sound()
}

test "the prize phrase is read from the numbered squares, once they all have letters" {
  expect check(boat()).prize_phrase() is none

  var draft = prize_boat()
  expect check(draft).is_sound() and check(draft).prize_phrase() == "GRÖT ÄR"
  draft.clues[0].answer = "rår"
  expect check(draft).prize_phrase() is none
}

// A filled grid of 6 by 6, with none for a square that holds no letter. Its top row and its left
// column are cleared for clues.
type Filled = [[Letter?; 6]; 6]

fn letter_in(filled: Filled, row: Int, column: Int) -> Letter? {
  if 2 <= row <= 6 and 2 <= column <= 6 { filled[row - 1][column - 1] } else { none }
}

fn word_in(filled: Filled, row: Int, column: Int, down: Int, right: Int) -> Text {
  letter = letter_in(filled, row + down, column + right) else return ""
  "{letter}{word_in(filled, row + down, column + right, down, right)}"
}

// Clues every word of the grid, across and down, as a setter would.
fn draft_of(filled: Filled) -> Draft {
  var draft = Draft { title: "Kryss", rows: 6, columns: 6 }
  for row in 1..=6 {
    for column in 1..=6 {
      if letter_in(filled, row, column) is not none { continue }
      (across, down) = (word_in(filled, row, column, 0, 1), word_in(filled, row, column, 1, 0))
      if across != "" {
        draft.clues.push(clue(at(row, column), :right, "Vågrätt", across))
      }

      if down != "" {
        draft.clues.push(clue(at(row, column), :down, "Lodrätt", down))
      }

      if across == "" and down == "" { draft.fillers.push(at(row, column)) }
    }
  }

  draft
}

// The claims on `check` would all hold if it refused every draft.
test "any grid whose words are all clued is sound, and is filled as it was" (filled: Filled) {
  crossword = check(draft_of(filled))
  expect crossword.is_sound() or crossword.answers.is_empty()
  for square in crossword.grid.squares() {
    expect crossword.letter_at(square) == letter_in(filled, square.row, square.column)
  }
}

test "one wrong letter in such a grid is found at its square" (
  filled: Filled,
  pick: u16,
  wrong: Letter,
) {
  var draft = draft_of(filled)
  if draft.clues.is_empty() { return }
  edit changed = draft.clues[pick % draft.clues.size]
  var letters = changed.letters()
  i = pick % letters.size
  if letters[i] == wrong { return }
  letters[i] = wrong
  changed.answer = alphabet.text_of(letters)

  Square { row, column } = copy changed.at
  square = if changed.arrow is :right { at(row, column + i + 1) } else { at(row + i + 1, column) }
  expect check(draft).problems.map(problem => problem.at) == [square]
}

test "bent arrows, turns and pictures are traced as a reader would, and no unclued square is missed" (
  sketch: Sketch,
) {
  draft = sketch.draft()
  if draft.clues.is_empty() { return }
  crossword = check(draft)
  expect crossword.answers.map(answer => answer.path.map(step => step.square))
    == draft.clues.map(clue => sketch.path(clue.at, clue.arrow))
  expect crossword.problems == sketch.unclued().map(at => Problem { at, fault: :unclued })
}

test "once such a grid is all clued, it's sound, and has its letters and its prize phrase" (
  drawn: Sketch,
) {
  sketch = drawn.finished()
  draft = sketch.draft()
  if draft.clues.is_empty() { return }
  crossword = check(draft)
  expect crossword.problems == []
  for square in sketch.squares() {
    expect crossword.letter_at(square) == sketch.letter(square.row, square.column)
  }

  words = draft.prize.map(squares => sketch.word(squares))
  expect crossword.prize_phrase() == if words.is_empty() { none } else { words.join(" ") }
}

test "a changed letter in such a grid is a problem just where another answer crosses it" (
  drawn: Sketch,
  which_clue: u16,
  which_letter: u16,
  wrong: Letter,
) {
  sketch = drawn.finished()
  var draft = sketch.draft()
  if draft.clues.is_empty() { return }
  paths = draft.clues.map(clue => sketch.path(clue.at, clue.arrow))
  changed = which_clue % paths.size
  i = which_letter % paths[changed].size
  square = paths[changed][i]
  if sketch.letter(square.row, square.column) == wrong { return }
  draft.clues[changed].answer =
    "{sketch.word(paths[changed][..i])}{wrong}{sketch.word(paths[changed][i + 1..])}"

  problems = check(draft).problems
  if paths.count(path => path.has(square)) > 1 {
    expect problems is [Problem { at: found, fault: :crossing(_) }] and found == square
  } else {
    expect problems == []
  }
}
