// The routes by which subscribers get the issues that have been released.
import format { Flat }
import json { Json }
import server/http { Request }
import server/verbs { Verbs }
import ./access { Subscriber, Viewer }
import ./contest { PrintedWinner }
import ./issue { Solution }
import ./paging { Page }
import ./print { Blank, Solved }
import ./state { database, State }

pub fn add_routes(edit router: http.Router<Text>) {
  router.read("GET /magazine", list)
  router.read("GET /magazine/:id", show)
}

data Summary { id: Text, title: Text, released_at: Moment }
data Summaries is Json { issues: List<Summary>, next: Text? }

fn list(_: Subscriber, request: Request, page: Page) -> Summaries {
  database.read(request, state => {
    latest_first = state.issues.all_by(it => it.released).reversed()
    found = latest_first.page(page.from, page.limit, (id, issue) => {
      Summary { id, title: issue.title, released_at: try issue.released_at }
    })

    Summaries { issues: found.items, next: found.next }
  })
}

pub data PrintedPuzzle { id: Text, closes_at: Moment?, blank: Flat<Blank> }

// `issue` is the one that the puzzle was in.
pub data PrintedSolution {
  puzzle: Text,
  issue: Text,
  issue_title: Text,
  solved: Flat<Solved>,
  winners: List<PrintedWinner>?,
}

pub data Edition is Json {
  id: Text,
  title: Text,
  released_at: Moment,
  puzzles: List<PrintedPuzzle>,
  solutions: List<PrintedSolution>,
}

fn show(subscriber: Subscriber, request: Request, id: Str) -> Edition {
  database.read(request, state => edition(state, access.viewer_for(subscriber.caller), id))
}

pub fn edition(state: State, viewer: Viewer, id: Str) -> Edition {
  // Only the issue and the viewer decide whether it's refused.
  claim if access.released_issue(state, viewer, id) returns _ { succeeds }

  // It has the issue's puzzles, each with its own blank and the deadline that its solution waits
  // for.
  claim if succeeds {
    state.issues.row(id) is some(issue)
      and result.id == id
      and result.title == issue.title
      and issue.released_at == result.released_at
      and result.puzzles.size == issue.puzzles.size
      and every i, printed in result.puzzles {
        printed.id == issue.puzzles[i].puzzle
          and printed.closes_at
            == issue.puzzles[i].entry_days.map(days => result.released_at + 24h * days)
      }
  }

  claim if succeeds {
    every printed in result.puzzles {
      access.stored_draft(state, printed.id) is some(draft)
        and printed.blank.value == print.blank(draft)
    }
  }

  // It has the issue's solutions and no others, and each is that of the puzzle that it names.
  claim if succeeds {
    state.issues.row(id)?.solutions
      == result.solutions.map(printed => Solution { issue: printed.issue, puzzle: printed.puzzle })
  }

  claim if succeeds {
    every printed in result.solutions {
      access.stored_draft(state, printed.puzzle) is some(draft)
        and printed.solved.value == print.solved(draft)
        and state.issues.row(printed.issue)?.title == printed.issue_title
    }
  }

  claim if succeeds {
    every printed in result.solutions {
      access.are_winners_of(state, printed.puzzle, printed.winners)
    }
  }

  released = access.released_issue(state, viewer, id)
  issue = released.issue
  released_at = issue.released_at else panic("a Released issue has been released")
  puzzles = issue.puzzles.map(placement => PrintedPuzzle {
    id: placement.puzzle,
    closes_at: issue.closing_time(placement, released_at),
    blank: Flat(released.blank(state, placement.puzzle)),
  })

  solutions = issue.solutions.map(solution => PrintedSolution {
    puzzle: solution.puzzle,
    issue: solution.issue,
    issue_title: (state.issues.get(solution.issue) else panic("a solution's issue exists")).title,
    solved: Flat(released.solved(state, solution.puzzle)),
    winners: released.winners(state, solution.puzzle),
  })

  Edition { id, title: issue.title, released_at, puzzles, solutions }
}
