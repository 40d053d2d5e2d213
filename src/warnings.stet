// The route that warns editors about an issue. Only a prize giveaway stops a release.
import error
import json { Json }
import server/http { Request }
import server/private_rows { Private }
import server/verbs { Verbs }
import ./access { Editor, Viewer }
import ./contest { Winner }
import ./draft { Draft }
import ./giveaways { Giveaway }
import ./issue { Issue }
import ./issue_search { Protected }
import ./repeats { Repeat }
import ./state { database, State }

pub fn add_routes(edit router: http.Router<Text>) {
  // This reads every puzzle of half a year, and keeps the answers of each open contest.
  router.with(http.Options { time_limit: 120s, memory: 1 << 30 }, group => {
    group.read("GET /issues/:id/warnings", show)
  })
}

data Warnings is Json {
  prize_giveaways: List<Giveaway>,
  answer_giveaways: List<Giveaway>,
  repeats: List<Repeat>,
}

fn show(editor: Editor, request: Request, id: Str) -> Warnings {
  now = Clock.now()
  database.read(request, state => {
    (issue, viewer) = (error.found(state.issues.get(id)), access.viewer_for(editor.caller))
    found = issue_search.all_giveaways(state, viewer, id, issue, now)
    Warnings {
      prize_giveaways: found.prize_phrases,
      answer_giveaways: found.answers,
      repeats: find_repeats(state, viewer, id, issue, now),
    }
  })
}

fn find_repeats(state: State, viewer: Viewer, id: Str, issue: Issue, now: Moment) -> List<Repeat> {
  var finder = repeats.Finder()
  for placement in issue.puzzles {
    finder.add_own(placement.puzzle, access.puzzle(state, viewer, placement.puzzle).draft)
  }

  // No index has an overdue issue's date, which moves with the clock.
  for row in state.issues.all() {
    other = row.value()
    if row.key() == id or not repeats.is_recent(issue.date(now), other.date(now)) { continue }
    for placement in other.puzzles {
      finder.add_recent(row.key(), access.puzzle(state, viewer, placement.puzzle).draft)
    }
  }

  finder.found()
}

// All that a search reads and that can still change. What's released can't, and that includes the
// puzzle and the issue of any solution that's free to go out now.
data Basis {
  issue: Issue,
  protected: List<Protected>,
  unreleased: List<Private<Draft>>,
  winners: List<Private<List<Winner>>?>,
}

fn basis_of(state: State, id: Str, issue: Issue, now: Moment) -> Basis {
  protected = issue_search.protected_puzzles(state, id, issue, now)
  unreleased =
    protected.filter(it => not it.is_released).filter_map(it => state.puzzles.get(it.puzzle))
  winners = issue.solutions.map(solution => state.winners.get(solution.puzzle))
  Basis { issue, protected, unreleased, winners }
}

// The `words` of the prize giveaways of an issue that's otherwise ready for release.
pub type PrizeSearch { pub readonly words: List<Text>, basis: Basis }

// Returns `earlier` without searching, if nothing that it read has changed.
pub fn search_for_prizes(
  state: State,
  viewer: Viewer,
  id: Str,
  issue: Issue,
  now: Moment,
  earlier: PrizeSearch? = none,
) -> PrizeSearch {
  basis = basis_of(state, id, issue, now)
  if earlier is some(done) and done.basis == basis {
    return PrizeSearch { words: done.words, basis }
  }

  found = issue_search.prize_giveaways(state, viewer, id, issue, now)
  PrizeSearch { words: found.map(giveaway => giveaway.words), basis }
}
