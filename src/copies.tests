// Tests of puzzles whose filled grids are equal.
import json
import server/scenarios { kill, move_clock, start, TestClient }
import ./draft { Draft }
import ./magazine { Edition }
import ./samples { boat, prize_boat, readme_boat, varied }
import ./scenes {
  add_issue, add_puzzle, add_to_issue, in_magazine, placing, publisher, try_release,
  try_release_allowing, try_solution, with_server,
}

with scenarios

fn plain_boat() -> Draft { Draft { ..boat(), title: "Ekan" } }

test "a copy with no prize can't be placed while the contest is open" {
  with_server(() => {
    eva = publisher()
    (first, second) = (add_issue(eva, "2027-03-01"), add_issue(eva, "2027-03-01"))
    _ = add_to_issue(eva, first, readme_boat())
    expect try_release(eva, first).status() == 200
    refused = eva.put("{second}/puzzles/{add_puzzle(eva, plain_boat())}", `{}`)
    expect refused.status() == 409 and refused.text_at("error") == "same_grid"
  })
}

// The boat's grid, with other texts, and clues in another order.
fn reworded(take draft: Draft) -> Draft {
  draft.title = "Omtryck"
  draft.pictures[0].caption = "På åkern"
  draft.clues.reverse()
  for edit clue in draft.clues { clue.text = "Gissa" }
  draft.clues[0].answer = "O\u{308}-V"
  draft
}

// Prints a solution by any means that the server lets an editor use. Returns its issue, if it did.
fn rush_solution(editor: TestClient, puzzle: Str) -> Text? {
  issue = add_issue(editor, "2027-03-01")
  if try_solution(editor, issue, puzzle).status() != 200 { return none }
  expect try_release_allowing(editor, issue, ["SÖT", "GRÖTÄR"]).status() == 200
  issue
}

type WhichCopy = Int where 0 <= it <= 3
type WhichIssue = Int where 0 <= it <= 2
type Weeks = Int where 0 <= it <= 2

type Move =
  | place(WhichCopy, WhichIssue)
  | place_and_release(WhichCopy, WhichIssue)
  | take_out(WhichCopy)
  | print_solution(WhichCopy)
  | wait(Weeks)
  | restart

// This judges only by what a subscriber is sent, and knows nothing of which placings are refused.
test "however often a grid is saved, its solution comes after every deadline that it's given" (
  moves: [Move; 10],
) {
  set_time_limit(5m)
  with_server(() => {
    var eva = publisher()
    drafts = [readme_boat(), plain_boat(), reworded(prize_boat()), reworded(boat())]
    ids = drafts.map(draft => add_puzzle(eva, draft))
    var issues = List.filled_by(3, _ => add_issue(eva, "2027-03-01"))
    for move in moves {
      match move {
        :place(which, issue) | :place_and_release(which, issue) => {
          _ = eva.put("{issues[issue]}/puzzles/{ids[which]}", placing(drafts[which]))
          if move is :place_and_release(_, _) { _ = try_release(eva, issues[issue]) }
        }
        :take_out(which) => for issue in issues { _ = eva.delete("{issue}/puzzles/{ids[which]}") }
        :print_solution(which) => if rush_solution(eva, ids[which]) is some(new) {
          issues.push(new)
        }
        :wait(weeks) => {
          move_clock(24h * 7 * weeks)
          eva = publisher()
        }
        :restart => {
          kill()
          start([])
        }
      }
    }

    for issue in issues { _ = try_release(eva, issue) }
    issues += ids.filter_map(id => rush_solution(eva, id))

    sent = issues.map(issue => eva.get(in_magazine(issue))).filter(reply => reply.status() == 200)
    editions = sent.map(reply => json.decode<Edition>(reply.body))
    deadlines = editions.flat_map(edition => edition.puzzles.filter_map(puzzle => puzzle.closes_at))
    for edition in editions.filter(it => not it.solutions.is_empty()) {
      expect deadlines.all(deadline => deadline <= edition.released_at)
    }
  })
}
