import ./draft { Turn }
import ./grid { Ordinal }
import ./samples { at, boat, clue, invisible_characters }

fn problems_after(change: fn(edit Draft)) -> List<Problem> {
  var draft = boat()
  change(edit draft)
  problems(draft, draft.grid())
}

fn picture(at: Square, rows: Ordinal, columns: Ordinal) -> Picture {
  Picture { at, rows, columns, image: "photo" }
}

expect problems_after(_ => {}) == []

test "pictures may touch each other and the edge, but not cross them" {
  expect problems_after(draft => draft.pictures.push(picture(at(1, 3), 3, 3))) == []
  expect problems_after(draft => draft.pictures.push(picture(at(3, 1), 2, 3))) == []
  expect problems_after(draft => draft.pictures.push(picture(at(1, 3), 1, 4)))
    == [Problem { at: at(1, 3), fault: :off_grid }]
  expect problems_after(draft => draft.pictures.push(picture(at(3, 1), 3, 1)))
    == [Problem { at: at(3, 1), fault: :off_grid }]
  expect problems_after(draft => draft.pictures.push(picture(at(2, 2), 1, 1)))
    == [Problem { at: at(2, 2), fault: :overlap }]
}

test "a picture has an image or a caption" {
  expect problems_after(draft => draft.pictures[0].caption = "")
    == [Problem { at: at(1, 1), fault: :empty_picture }]
}

test "a filler has a square of the grid to itself" {
  expect problems_after(draft => draft.fillers.push(at(5, 1)))
    == [Problem { at: at(5, 1), fault: :off_grid }]

  taken = each(at(1, 1), at(3, 1))
  expect problems_after(draft => draft.fillers.push(taken))
    == [Problem { at: taken, fault: :overlap }]
}

test "a clue is in the grid, has an arrow of its own, and has a text unless it's in a picture" {
  expect problems_after(draft => draft.clues.push(clue(at(2, 6), :left_down, "Skänker", "ger")))
    == [Problem { at: at(2, 6), fault: :off_grid }]
  expect problems_after(draft => draft.clues.push(clue(at(1, 5), :down, "Räcker", "ger")))
    == [Problem { at: at(1, 5), fault: :repeated_arrow(:down) }]
  expect problems_after(draft => draft.clues[3].text = " \u{A0}")
    == [Problem { at: at(1, 5), fault: :no_text(:down) }]
  expect problems_after(draft => draft.clues.clear())
    == [Problem { at: at(1, 1), fault: :no_clues }]
}

test "a turn is in a letter square, and points one way" {
  expect problems_after(draft => draft.turns.push(Turn { at: at(1, 5), direction: :down }))
    == [Problem { at: at(1, 5), fault: :stray_turn }]

  both_ways = [Turn { at: at(2, 5), direction: :down }, Turn { at: at(2, 5), direction: :right }]
  expect problems_after(draft => draft.turns.extend(both_ways))
    == [Problem { at: at(2, 5), fault: :stray_turn }]
}

test "a prize number is in a letter square, which has no other" {
  expect problems_after(draft => draft.prize = [[at(1, 4)], [at(2, 3), at(4, 4)]])
    == [Problem { at: at(4, 4), fault: :stray_number(3) }]
  expect problems_after(draft => draft.prize = [[at(1, 4)], [at(1, 4)]])
    == [Problem { at: at(1, 4), fault: :second_number(2) }]
}

// The codes of the problems of a draft that has `text` as a caption, a clue and its title.
fn codes_with_text(text: Str) -> List<Text> {
  found = problems_after(draft => {
    draft.pictures[0].caption = text
    draft.clues[3].text = text
    draft.title = "{text}\u{AD}"  // One of spaces alone is refused as it's read.
  })

  found.map(problem => problem.fault.describe().0)
}

test "no character that leaves no ink makes a caption, a clue or a title" {
  for character in invisible_characters() {
    expect codes_with_text("{character} {character}") == ["no_title", "empty_picture", "no_text"]
  }
}

test "one character that can be seen is enough, whatever is around it" (before: u16, after: u16) {
  (invisible, seen) = (invisible_characters(), each('a', 'Ö', '5', '?', '→', '♪', '🐑'))
  text = "{invisible[before % invisible.size]}{seen}{invisible[after % invisible.size]}"
  expect codes_with_text(text) == []
}
