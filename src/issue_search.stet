// Searches all that a stored issue prints for giveaways, for both its warnings and its release.
import ./access { Viewer }
import ./giveaways { Finder, Giveaway, Mention }
import ./issue { Issue }
import ./state { State }

pub data Found { prize_phrases: List<Giveaway>, answers: List<Giveaway> }

pub fn all_giveaways(state: State, viewer: Viewer, id: Str, issue: Issue, now: Moment) -> Found {
  var finder = Finder()
  for Protected { puzzle, .. } in protected_puzzles(state, id, issue, now) {
    finder.protect(puzzle, access.puzzle(state, viewer, puzzle).draft)
  }

  search_printed(edit finder, state, viewer, issue)
  Found { prize_phrases: finder.prize_phrases(), answers: finder.answers() }
}

// Finds the same prize phrases as `all_giveaways`, with less work.
pub fn prize_giveaways(
  state: State,
  viewer: Viewer,
  id: Str,
  issue: Issue,
  now: Moment,
) -> List<Giveaway> {
  var finder = Finder()
  for Protected { puzzle, .. } in protected_puzzles(state, id, issue, now) {
    finder.protect_prize(puzzle, access.puzzle(state, viewer, puzzle).draft)
  }

  search_printed(edit finder, state, viewer, issue)
  finder.prize_phrases()
}

pub data Protected { puzzle: Text, is_released: Bool }

// The issue's own puzzles, and any other whose contest is open when this issue comes out.
pub fn protected_puzzles(state: State, id: Str, issue: Issue, now: Moment) -> List<Protected> {
  // Whatever the clock says, an issue that's due has to keep the secret of any contest that a
  // reader could enter.
  claim every puzzle: Text {
    if issue.released_at is none
        and issue.planned_at <= now
        and state.contest(puzzle) is some(contest)
        and state.takes_entries(contest, now) {
      any one in result { one.puzzle == puzzle }
    }
  }

  var found = List<Protected>()
  for row in state.issues.all() {
    // No open contest of an earlier row has been missed.
    invariant every other_id: Text {
      if state.issues.row(other_id) is some(earlier) and not _rest.rows_left().has(other_id) {
        every placement in earlier.puzzles {
          if earlier.is_contest_open_for(placement, issue, now) {
            found.has(Protected { puzzle: placement.puzzle, is_released: earlier.is_released() })
          }
        }
      }
    }

    other = row.value()
    found += other.puzzles
      .filter(placement => row.key() == id or other.is_contest_open_for(placement, issue, now))
      .map(placement => Protected { puzzle: placement.puzzle, is_released: other.is_released() })
  }

  found
}

fn search_printed(edit finder: Finder, state: State, viewer: Viewer, issue: Issue) {
  if finder.protects_nothing() { return }
  finder.search_text(issue.title, Mention { puzzle: none, at: none })
  for placement in issue.puzzles {
    finder.search_puzzle(placement.puzzle, access.puzzle(state, viewer, placement.puzzle).draft)
  }

  for solution in issue.solutions {
    source = state.issues.get(solution.issue) else panic("a solution's issue exists")
    draft = access.puzzle(state, viewer, solution.puzzle).draft
    finder.search_solution(solution.puzzle, draft, source.title)
    for winner in access.winners(state, viewer, solution.puzzle) {
      for text in [winner.name, winner.town] {
        finder.search_text(text, Mention { puzzle: solution.puzzle, at: none })
      }
    }
  }
}
