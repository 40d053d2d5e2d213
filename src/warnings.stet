// The route that warns editors about an issue. Only a prize giveaway stops a release.
import error
import json { Json }
import server/http { Request }
import server/verbs { Verbs }
import ./access { Editor, Viewer }
import ./giveaways { Giveaway, Place }
import ./issue { Issue }
import ./repeats { Repeat }
import ./state { database, State }

pub fn add_routes(edit router: http.Router<Text>) {
  // This reads every puzzle of half a year, and keeps the answers of each open contest.
  router.with(http.Options { time_limit: 120s, memory: 1 << 30 }, group => {
    group.read("GET /issues/:id/warnings", show)
  })
}

data Warnings is Json {
  prize_giveaways: List<Giveaway>,
  answer_giveaways: List<Giveaway>,
  repeats: List<Repeat>,
}

fn show(editor: Editor, request: Request, id: Str) -> Warnings {
  now = Clock.now()
  database.read(request, state => {
    (issue, viewer) = (error.found(state.issues.get(id)), access.viewer_for(editor.caller))
    searched = search_for_giveaways(giveaways.Finder(), state, viewer, id, issue, now)
    Warnings {
      prize_giveaways: searched.prize_phrases(),
      answer_giveaways: searched.answers(),
      repeats: find_repeats(state, viewer, id, issue, now),
    }
  })
}

pub fn prize_giveaways(
  state: State,
  viewer: Viewer,
  id: Str,
  issue: Issue,
  now: Moment,
) -> List<Giveaway> {
  search_for_giveaways(giveaways.Finder.for_prizes(), state, viewer, id, issue, now).prize_phrases()
}

fn find_repeats(state: State, viewer: Viewer, id: Str, issue: Issue, now: Moment) -> List<Repeat> {
  var finder = repeats.Finder()
  for placement in issue.puzzles {
    finder.add_own(placement.puzzle, access.puzzle(state, viewer, placement.puzzle).draft)
  }

  // No index has an overdue issue's date, which moves with the clock.
  for row in state.issues.all() {
    other = row.value()
    if row.key() == id or not repeats.is_recent(issue.date(now), other.date(now)) { continue }
    for placement in other.puzzles {
      finder.add_recent(row.key(), access.puzzle(state, viewer, placement.puzzle).draft)
    }
  }

  finder.found()
}

// Protects the issue's own puzzles, and any other whose contest is open when this issue comes out.
fn search_for_giveaways(
  take finder: giveaways.Finder,
  state: State,
  viewer: Viewer,
  id: Str,
  issue: Issue,
  now: Moment,
) -> giveaways.Finder {
  for row in state.issues.all() {
    other = row.value()
    for placement in other.puzzles {
      if row.key() == id or other.is_contest_open_at(placement, issue.date(now), now) {
        finder.protect(placement.puzzle, access.puzzle(state, viewer, placement.puzzle).draft)
      }
    }
  }

  if finder.protects_nothing() { return finder }
  finder.search_text(issue.title, Place { puzzle: none, at: none })
  for placement in issue.puzzles {
    finder.search_puzzle(placement.puzzle, access.puzzle(state, viewer, placement.puzzle).draft)
  }

  for solution in issue.solutions {
    source = state.issues.get(solution.issue) else panic("a solution's issue exists")
    draft = access.puzzle(state, viewer, solution.puzzle).draft
    finder.search_solution(solution.puzzle, draft, source.title)
  }

  finder
}
