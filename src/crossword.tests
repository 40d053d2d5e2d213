import ./draft { Answer, Turn }
import ./samples { at, boat, clue }

fn problems_with_answer(index: Int, answer: Answer) -> List<Problem> {
  var draft = boat()
  draft.clues[index].answer = answer
  check(draft).problems
}

test "a sound draft has a letter in each letter square, and in no other" {
  crossword = check(boat())
  expect crossword.is_sound()
  letters = crossword.grid.squares().filter_map(square => crossword.letter_at(square))
  expect alphabet.text_of(letters) == "BRÅGSÄTEÖVR"
}

test "Å crosses neither A, Ä nor Ö" {
  (answer, letter) = each(("rag", 'A'), ("räg", 'Ä'), ("rög", 'Ö'))
  expect problems_with_answer(0, answer)
    == [Problem { at: at(2, 4), fault: :crossing([letter, 'Å']) }]
}

test "Å crosses an A with a separate ring" { expect problems_with_answer(0, "RA\u{30A}G") == [] }

test "an answer that's too short or too long is one problem" {
  (answer, letters) = each(("bo", 2), ("skepp", 5))
  expect problems_with_answer(2, answer)
    == [Problem { at: at(1, 3), fault: :wrong_length(:right_down, 3, letters) }]
}

test "an arrow has to point at a letter square" {
  var draft = boat()
  draft.clues.push(clue(at(4, 1), :down, "Utanför", "ute"))
  expect check(draft).problems == [Problem { at: at(4, 1), fault: :wrong_length(:down, 0, 3) }]
}

test "a square that no answer goes through is a problem" {
  var draft = boat()
  _ = draft.clues.remove(2)
  expect check(draft).problems == [Problem { at: at(1, 4), fault: :unclued }]
}

test "an answer that turns onto its crossing has to agree with it" {
  var draft = boat()
  draft.turns.push(Turn { at: at(2, 5), direction: :down })
  draft.clues[0].answer = "råger"
  expect check(draft).is_sound()

  draft.clues[0].answer = "rågen"
  expect check(draft).problems == [Problem { at: at(4, 5), fault: :crossing(['N', 'R']) }]
}

test "a draft with a faulty layout isn't sound, though its answers fit" {
  var draft = boat()
  draft.clues[3].text = ""
  expect not check(draft).is_sound()
}
