// The route that warns editors about an issue. Only a prize giveaway stops a release.
import error
import json { Json }
import server/http { Request }
import server/verbs { Verbs }
import ./access { Editor, Viewer }
import ./giveaways { Giveaway }
import ./issue { Issue }
import ./issue_search
import ./repeats { Repeat }
import ./state { database, State }

pub fn add_routes(edit router: http.Router<Text>) {
  // This reads every puzzle of half a year, and keeps the answers of each open contest.
  router.with(http.Options { time_limit: 120s, memory: 1 << 30 }, group => {
    group.read("GET /issues/:id/warnings", show)
  })
}

data Warnings is Json {
  prize_giveaways: List<Giveaway>,
  answer_giveaways: List<Giveaway>,
  repeats: List<Repeat>,
}

fn show(editor: Editor, request: Request, id: Str) -> Warnings {
  now = Clock.now()
  database.read(request, state => {
    (issue, viewer) = (error.found(state.issues.get(id)), access.viewer_for(editor.caller))
    found = issue_search.all_giveaways(state, viewer, id, issue, now)
    Warnings {
      prize_giveaways: found.prize_phrases,
      answer_giveaways: found.answers,
      repeats: find_repeats(state, viewer, id, issue, now),
    }
  })
}

fn find_repeats(state: State, viewer: Viewer, id: Str, issue: Issue, now: Moment) -> List<Repeat> {
  var finder = repeats.Finder()
  for placement in issue.puzzles {
    finder.add_own(placement.puzzle, access.puzzle(state, viewer, placement.puzzle).draft)
  }

  // No index has an overdue issue's date, which moves with the clock.
  for row in state.issues.all() {
    other = row.value()
    if row.key() == id or not repeats.is_recent(issue.date(now), other.date(now)) { continue }
    for placement in other.puzzles {
      finder.add_recent(row.key(), access.puzzle(state, viewer, placement.puzzle).draft)
    }
  }

  finder.found()
}
