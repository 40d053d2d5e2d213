// The routes by which subscribers get the issues that have been released.
import format { Flat }
import json { Json }
import server/http { Request }
import server/verbs { Verbs }
import ./access { Subscriber }
import ./paging { Page }
import ./print { Blank, Solved }
import ./state { database }

pub fn add_routes(edit router: http.Router<Text>) {
  router.read("GET /magazine", list)
  router.read("GET /magazine/:id", show)
}

data Summary { id: Text, title: Text, released_at: Moment }
data Summaries is Json { issues: List<Summary>, next: Text? }

fn list(_: Subscriber, request: Request, page: Page) -> Summaries {
  database.read(request, state => {
    latest_first = state.issues.all_by(it => it.released).reversed()
    found = latest_first.page(page.from, page.limit, (id, issue) => {
      Summary { id, title: issue.title, released_at: try issue.released_at }
    })

    Summaries { issues: found.items, next: found.next }
  })
}

data PrintedPuzzle { id: Text, closes_at: Moment?, blank: Flat<Blank> }

// `issue` is the one that the puzzle was in.
data PrintedSolution { puzzle: Text, issue: Text, issue_title: Text, solved: Flat<Solved> }

data Edition is Json {
  id: Text,
  title: Text,
  released_at: Moment,
  puzzles: List<PrintedPuzzle>,
  solutions: List<PrintedSolution>,
}

fn show(subscriber: Subscriber, request: Request, id: Str) -> Edition {
  database.read(request, state => {
    released = access.released_issue(state, access.viewer_for(subscriber.caller), id)
    issue = released.issue
    released_at = issue.released_at else panic("a Released issue has been released")
    puzzles = issue.puzzles.map(placement => PrintedPuzzle {
      id: placement.puzzle,
      closes_at: issue.closing_time(placement, released_at),
      blank: Flat(released.blank(state, placement.puzzle)),
    })

    solutions = issue.solutions.map(solution => PrintedSolution {
      puzzle: solution.puzzle,
      issue: solution.issue,
      issue_title: (state.issues.get(solution.issue) else panic("a solution's issue exists")).title,
      solved: Flat(released.solved(state, solution.puzzle)),
    })

    Edition { id, title: issue.title, released_at, puzzles, solutions }
  })
}
