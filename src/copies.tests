import json
import tasks
import server/private_rows { Private }
import server/scenarios { kill, move_clock, Reply, start, TestClient }
import ./draft { Draft, Picture }
import ./issue { Issue, Placement }
import ./magazine { Edition }
import ./samples { at, boat, clue, padded, plain_row, prize_boat, prize_row, readme_boat, varied }
import ./scenes {
  add_issue, add_puzzle, add_to_issue, go_to, in_magazine, member, placing, prizes_warned_of,
  publisher, try_release, try_release_allowing, try_solution, with_server,
}
import ./sketches { Retouch, Sketch }
import ./state { State }

with scenarios

fn plain_boat() -> Draft { Draft { ..boat(), title: "Ekan" } }

// Saves a draft, and tries to put it in an issue.
fn try_adding(editor: TestClient, issue: Str, draft: Draft) -> Reply {
  editor.put("{issue}/puzzles/{add_puzzle(editor, draft)}", placing(draft))
}

test "a planned contest keeps its copies out of every issue, and a planned copy keeps it out" {
  with_server(() => {
    pia = publisher()
    (a, b) = (add_issue(pia, "2027-03-08"), add_issue(pia, "2028-03-08"))
    contest = add_puzzle(member("sam", "setter"), readme_boat())
    placed = "{a}/puzzles/{contest}"
    expect pia.put(placed, `{"entry_days":14}`).status() == 200
    for issue in [a, b] {
      for draft in [plain_boat(), readme_boat(), reworded(boat()), reworded(prize_boat())] {
        refused = try_adding(pia, issue, draft)
        expect refused.text_at("error") == "same_grid"
        expect refused.text_at("message")
          == "Puzzle {contest} has the same grid, and is in issue {a.trim_prefix("/issues/")}."
      }
    }

    expect pia.put(placed, `{"entry_days":7}`).status() == 200
    expect pia.delete(placed).status() == 200
    for issue in [b, a] { expect try_adding(pia, issue, plain_boat()).status() == 200 }
    expect pia.put(placed, `{"entry_days":14}`).text_at("error") == "same_grid"
  })
}

test "once entries close a grid can be printed again, but never with a prize" {
  with_server(() => {
    pia = publisher()
    (a, b) = (add_issue(pia, "2027-03-01"), add_issue(pia, "2027-04-01"))
    _ = add_to_issue(pia, a, readme_boat())
    expect try_release(pia, a).status() == 200

    move_clock(24h * 14 - 1m)
    expect try_adding(pia, b, plain_boat()).text_at("error") == "same_grid"
    move_clock(1m)
    expect try_adding(pia, b, plain_boat()).status() == 200
    expect pia.delete(b).status() == 204

    go_to("2028-03-15")
    later = publisher()
    expect try_adding(later, add_issue(later, "2028-04-01"), readme_boat()).text_at("error")
      == "same_grid"
  })
}

test "a grid that differs in one letter is no copy, even if that's only by a ring" {
  var near = plain_boat()
  if each(false, true) {
    near.clues[1].answer = "räd"
    near.clues[5].answer = "öd"
  } else {
    near.clues[0].answer = "rag"
    near.clues[2].answer = "bat"
  }

  with_server(() => {
    pia = publisher()
    issue = add_issue(pia, "2027-03-08")
    _ = add_to_issue(pia, issue, readme_boat())
    expect try_adding(pia, issue, near).status() == 200
  })
}

test "a grid that has only been moved, or has other squares around its letters, is a copy" {
  lowered = padded(boat(), top: 1)
  var pictured = Draft { ..boat(), fillers: [] }, near = copy lowered
  pictured.pictures.push(Picture { at: at(4, 4), rows: 1, columns: 1, caption: "Eka" })
  near.clues[3].answer = "get"

  with_server(() => {
    pia = publisher()
    (a, b) = (add_issue(pia, "2027-03-01"), add_issue(pia, "2027-03-01"))
    contest = add_to_issue(pia, a, readme_boat())
    expect try_release(pia, a).status() == 200
    for draft in [lowered, padded(boat(), left: 1), padded(boat(), bottom: 1), pictured] {
      refused = try_adding(pia, b, draft)
      expect refused.status() == 409 and refused.text_at("error") == "same_grid"
      expect refused.contains(contest) and refused.contains(a.trim_prefix("/issues/"))
    }

    expect try_adding(pia, b, near).status() == 200

    move_clock(24h * 14)
    expect try_adding(pia, b, padded(readme_boat(), top: 1)).text_at("error") == "same_grid"
    expect try_adding(pia, b, lowered).status() == 200
  })
}

test "a turned or mirrored grid is no copy, but its solution can have the prize as an answer" {
  across = prize_row("råg")
  down = Draft { title: "Kryss", rows: 4, columns: 1, clues: [clue(at(1, 1), :down, "Säd", "råg")] }
  backward = plain_row("går")
  with_server(() => {
    pia = publisher()
    (a, b) = (add_issue(pia, "2027-03-01"), add_issue(pia, "2027-03-02"))
    _ = add_to_issue(pia, a, across)
    (turned, mirrored) = (add_to_issue(pia, a, down), add_to_issue(pia, a, backward))
    expect try_release(pia, a).status() == 200

    go_to("2027-03-02")
    expect try_solution(pia, b, mirrored).status() == 200
    expect prizes_warned_of(pia, b) == []
    expect try_solution(pia, b, turned).status() == 200
    expect prizes_warned_of(pia, b) == ["RÅG"]
    expect try_release(pia, b).text_at("error") == "prize_in_print"
  })
}

// Each letter, with how far it is below and to the right of the first one.
fn letters_from_first(sketch: Sketch) -> List<(Int, Int, Text)> {
  squares = sketch.squares().filter(square => sketch.letter(square.row, square.column) is not none)
  squares.map(square => {
    (square.row - squares[0].row, square.column - squares[0].column, sketch.word([square]))
  })
}

// Two of these around the largest sketch make the largest grid.
type Margin = Int where 0 <= it <= 22

test "a contest keeps out just the puzzles that have its letters, wherever they are" (
  drawn: Sketch,
  retouch: Retouch?,
  margins: [[Margin; 4]; 2],
) {
  first = drawn.finished()
  second = if retouch is some(change) { first.retouched(change).finished() } else { first }
  [a, b] = margins
  contest = padded(first.draft(), a[0], a[1], a[2], a[3])
  if not contest.has_prize() { return }

  (now, placement) = (Moment.epoch(), Placement { puzzle: "p", entry_days: 14 })
  var state = State {}
  state.puzzles.put("p", Private("sam", contest))
  state.issues.put("1", Issue {
    title: "Kryss",
    planned_at: now,
    released_at: now,
    puzzles: [placement],
  })

  found = state.clashing_copy("q", padded(second.draft(), b[0], b[1], b[2], b[3]), now)
  expect (found is not none) == (letters_from_first(first) == letters_from_first(second))
}

test "a revised puzzle is a copy by the grid that it has now" {
  with_server(() => {
    pia = publisher()
    (issue, id) = (add_issue(pia, "2027-03-08"), add_puzzle(pia, varied(boat(), 'L')))
    expect pia.put("/puzzles/{id}", json.encode(readme_boat())).status() == 200
    expect pia.put("{issue}/puzzles/{id}", `{"entry_days":14}`).status() == 200
    expect try_adding(pia, issue, plain_boat()).text_at("error") == "same_grid"
    expect try_adding(pia, issue, varied(readme_boat(), 'L')).status() == 200
  })
}

test "a copy's other refusals come first" {
  with_server(() => {
    pia = publisher()
    issue = add_issue(pia, "2027-03-08")
    _ = add_to_issue(pia, issue, plain_boat())
    placed = "{issue}/puzzles/{add_puzzle(pia, readme_boat())}"
    expect pia.put(placed, `{}`).text_at("error") == "entry_days"
    expect pia.put(placed, `{"entry_days":14,"position":3}`).text_at("error") == "position"

    for _ in 1..50 { _ = add_to_issue(pia, issue, plain_boat()) }
    expect pia.put(placed, `{"entry_days":14}`).body
      == `{"error":"conflict","message":"The issue has too many puzzles."}`
  })
}

test "when editors place a contest and its copies at once, just one of them succeeds" {
  with_server(() => {
    pia = publisher()
    drafts = [readme_boat(), prize_boat(), plain_boat()]
    paths = drafts.map(draft => "{add_issue(pia, "2027-03-08")}/puzzles/{add_puzzle(pia, draft)}")
    statuses = simulate(only: [], () => {
      tasks.map_index(3, i => pia.put(paths[i], placing(drafts[i])).status())
    })

    expect statuses.sorted() == [200, 409, 409]
  })
}

// The boat's grid, with other texts, and clues in another order.
fn reworded(take draft: Draft) -> Draft {
  draft.title = "Omtryck"
  draft.pictures[0].caption = "På åkern"
  draft.clues.reverse()
  for edit clue in draft.clues { clue.text = "Gissa" }
  draft.clues[0].answer = "O\u{308}-V"
  draft
}

// Prints a solution by any means that the server lets an editor use. Returns its issue, if it did.
fn rush_solution(editor: TestClient, puzzle: Str) -> Text? {
  issue = add_issue(editor, "2027-03-01")
  if try_solution(editor, issue, puzzle).status() != 200 { return none }
  expect try_release_allowing(editor, issue, ["SÖT", "GRÖTÄR"]).status() == 200
  issue
}

type WhichCopy = Int where 0 <= it <= 5
type WhichIssue = Int where 0 <= it <= 2
type Weeks = Int where 0 <= it <= 2

type Move =
  | place(WhichCopy, WhichIssue)
  | place_and_release(WhichCopy, WhichIssue)
  | take_out(WhichCopy)
  | print_solution(WhichCopy)
  | wait(Weeks)
  | restart

// This judges only by what a subscriber is sent, and knows nothing of which placings are refused.
test "however often a grid is saved, its solution comes after every deadline that it's given" (
  moves: [Move; 10],
) {
  set_time_limit(5m)
  with_server(() => {
    var pia = publisher()
    drafts = [
      readme_boat(),
      plain_boat(),
      reworded(prize_boat()),
      reworded(boat()),
      padded(readme_boat(), left: 2),
      padded(boat(), top: 1, right: 1),
    ]
    ids = drafts.map(draft => add_puzzle(pia, draft))
    var issues = List.filled_by(3, _ => add_issue(pia, "2027-03-01"))
    for move in moves {
      match move {
        :place(which, issue) | :place_and_release(which, issue) => {
          _ = pia.put("{issues[issue]}/puzzles/{ids[which]}", placing(drafts[which]))
          if move is :place_and_release(_, _) { _ = try_release(pia, issues[issue]) }
        }
        :take_out(which) => for issue in issues { _ = pia.delete("{issue}/puzzles/{ids[which]}") }
        :print_solution(which) => if rush_solution(pia, ids[which]) is some(new) {
          issues.push(new)
        }
        :wait(weeks) => {
          move_clock(24h * 7 * weeks)
          pia = publisher()
        }
        :restart => {
          kill()
          start([])
        }
      }
    }

    for issue in issues { _ = try_release(pia, issue) }
    issues += ids.filter_map(id => rush_solution(pia, id))

    sent = issues.map(issue => pia.get(in_magazine(issue))).filter(reply => reply.status() == 200)
    editions = sent.map(reply => json.decode<Edition>(reply.body))
    deadlines = editions.flat_map(edition => edition.puzzles.filter_map(puzzle => puzzle.closes_at))
    for edition in editions.filter(it => not it.solutions.is_empty()) {
      expect deadlines.all(deadline => deadline <= edition.released_at)
    }
  })
}
