// The route that warns editors about an issue. Only a prize giveaway stops a release.
import error
import json { Json }
import server/http { Request }
import server/private_rows { Private }
import server/verbs { Verbs }
import ./access { Editor, Viewer }
import ./contest { Winner }
import ./draft { Draft }
import ./giveaways { Giveaway, Place }
import ./issue { Issue }
import ./repeats { Repeat }
import ./state { database, State }

pub fn add_routes(edit router: http.Router<Text>) {
  // This reads every puzzle of half a year, and keeps the answers of each open contest.
  router.with(http.Options { time_limit: 120s, memory: 1 << 30 }, group => {
    group.read("GET /issues/:id/warnings", show)
  })
}

data Warnings is Json {
  prize_giveaways: List<Giveaway>,
  answer_giveaways: List<Giveaway>,
  repeats: List<Repeat>,
}

fn show(editor: Editor, request: Request, id: Str) -> Warnings {
  now = Clock.now()
  database.read(request, state => {
    (issue, viewer) = (error.found(state.issues.get(id)), access.viewer_for(editor.caller))
    searched = search_for_giveaways(giveaways.Finder(), state, viewer, id, issue, now)
    Warnings {
      prize_giveaways: searched.prize_phrases(),
      answer_giveaways: searched.answers(),
      repeats: find_repeats(state, viewer, id, issue, now),
    }
  })
}

fn find_repeats(state: State, viewer: Viewer, id: Str, issue: Issue, now: Moment) -> List<Repeat> {
  var finder = repeats.Finder()
  for placement in issue.puzzles {
    finder.add_own(placement.puzzle, access.puzzle(state, viewer, placement.puzzle).draft)
  }

  // No index has an overdue issue's date, which moves with the clock.
  for row in state.issues.all() {
    other = row.value()
    if row.key() == id or not repeats.is_recent(issue.date(now), other.date(now)) { continue }
    for placement in other.puzzles {
      finder.add_recent(row.key(), access.puzzle(state, viewer, placement.puzzle).draft)
    }
  }

  finder.found()
}

data Protected { puzzle: Text, is_released: Bool }

// The issue's own puzzles, and any other whose contest is open when this issue comes out.
fn protected_puzzles(state: State, id: Str, issue: Issue, now: Moment) -> List<Protected> {
  // Whatever the clock says, an issue that's due has to keep the secret of any contest that a
  // reader could enter.
  claim every puzzle: Text {
    if issue.released_at is none
        and issue.planned_at <= now
        and state.contest(puzzle) is some(contest)
        and state.takes_entries(contest, now) {
      any one in result { one.puzzle == puzzle }
    }
  }

  var found = List<Protected>()
  for row in state.issues.all() {
    // No open contest of an earlier row has been missed.
    invariant every other_id: Text {
      if state.issues.row(other_id) is some(earlier) and not _rest.rows_left().has(other_id) {
        every placement in earlier.puzzles {
          if earlier.is_contest_open_for(placement, issue, now) {
            found.has(Protected { puzzle: placement.puzzle, is_released: earlier.is_released() })
          }
        }
      }
    }

    other = row.value()
    found += other.puzzles
      .filter(placement => row.key() == id or other.is_contest_open_for(placement, issue, now))
      .map(placement => Protected { puzzle: placement.puzzle, is_released: other.is_released() })
  }

  found
}

fn search_for_giveaways(
  take finder: giveaways.Finder,
  state: State,
  viewer: Viewer,
  id: Str,
  issue: Issue,
  now: Moment,
) -> giveaways.Finder {
  for Protected { puzzle, .. } in protected_puzzles(state, id, issue, now) {
    finder.protect(puzzle, access.puzzle(state, viewer, puzzle).draft)
  }

  if finder.protects_nothing() { return finder }
  finder.search_text(issue.title, Place { puzzle: none, at: none })
  for placement in issue.puzzles {
    finder.search_puzzle(placement.puzzle, access.puzzle(state, viewer, placement.puzzle).draft)
  }

  for solution in issue.solutions {
    source = state.issues.get(solution.issue) else panic("a solution's issue exists")
    draft = access.puzzle(state, viewer, solution.puzzle).draft
    finder.search_solution(solution.puzzle, draft, source.title)
    for winner in access.winners(state, viewer, solution.puzzle) {
      for text in [winner.name, winner.town] {
        finder.search_text(text, Place { puzzle: solution.puzzle, at: none })
      }
    }
  }

  finder
}

// All that a search reads and that can still change. What's released can't, and that includes the
// puzzle and the issue of any solution that's free to go out now.
data Basis {
  issue: Issue,
  protected: List<Protected>,
  unreleased: List<Private<Draft>>,
  winners: List<Private<List<Winner>>?>,
}

fn basis_of(state: State, id: Str, issue: Issue, now: Moment) -> Basis {
  protected = protected_puzzles(state, id, issue, now)
  unreleased =
    protected.filter(it => not it.is_released).filter_map(it => state.puzzles.get(it.puzzle))
  winners = issue.solutions.map(solution => state.winners.get(solution.puzzle))
  Basis { issue, protected, unreleased, winners }
}

// The `words` of the prize giveaways of an issue that's otherwise ready for release.
pub type PrizeSearch { pub readonly words: List<Text>, basis: Basis }

// Returns `earlier` without searching, if nothing that it read has changed.
pub fn search_for_prizes(
  state: State,
  viewer: Viewer,
  id: Str,
  issue: Issue,
  now: Moment,
  earlier: PrizeSearch? = none,
) -> PrizeSearch {
  basis = basis_of(state, id, issue, now)
  if earlier is some(done) and done.basis == basis {
    return PrizeSearch { words: done.words, basis }
  }

  searched = search_for_giveaways(giveaways.Finder.for_prizes(), state, viewer, id, issue, now)
  PrizeSearch { words: searched.prize_phrases().map(giveaway => giveaway.words), basis }
}
