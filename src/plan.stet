// An issue as its editors see it.
import error
import json { Json }
import ./access { Viewer }
import ./issue { Hold, Issue, Solution }
import ./state { State }

pub data PlannedPuzzle { id: Text, title: Text, entry_days: Int?, closes_at: Moment? }

pub data HoldView { code: Text, until: Moment? }

// A solution that's planned for `issue`, of a puzzle that's in `puzzle_issue`.
pub data PlannedSolution { issue: Text, puzzle: Text, puzzle_issue: Text, held: HoldView? }

pub data Plan {
  id: Text,
  title: Text,
  planned_at: Moment,
  released_at: Moment?,
  puzzles: List<PlannedPuzzle>,
  solutions: List<PlannedSolution>,
  solutions_elsewhere: List<PlannedSolution>,
}

pub Plan is Json

fn hold_view(hold: Hold) -> HoldView {
  match hold {
    :not_later => HoldView { code: "not_later", until: none }
    :contest_open(until) => HoldView { code: "contest_open", until }
  }
}

fn planned_solution(
  state: State,
  id: Str,
  issue: Issue,
  solution: Solution,
  now: Moment,
) -> PlannedSolution {
  held = state.hold(issue, solution, now).map(hold => hold_view(hold))
  PlannedSolution { issue: id, puzzle: solution.puzzle, puzzle_issue: solution.issue, held }
}

// Checks every solution that refers to an issue against the dates as they now stand.
fn recheck(state: State, id: Str, now: Moment) -> List<PlannedSolution> {
  var checked = List<PlannedSolution>()
  for row in state.issues.all_with_key(it => it.refers_to, id) {
    other = row.value()
    for solution in other.solutions {
      if solution.issue == id {
        checked.push(planned_solution(state, row.key(), other, solution, now))
      }
    }
  }

  checked
}

pub fn of(state: State, viewer: Viewer, id: Str, now: Moment) -> Plan {
  issue = error.found(state.issues.get(id))
  puzzles = issue.puzzles.map(placement => PlannedPuzzle {
    id: placement.puzzle,
    title: access.puzzle(state, viewer, placement.puzzle).draft.title,
    entry_days: placement.entry_days,
    closes_at: issue.closing_time(placement, now),
  })

  Plan {
    id,
    title: issue.title,
    planned_at: issue.planned_at,
    released_at: issue.released_at,
    puzzles,
    solutions: issue.solutions.map(solution => planned_solution(state, id, issue, solution, now)),
    solutions_elsewhere: recheck(state, id, now),
  }
}

// `unplanned_solutions` counts this issue's puzzles whose solutions aren't in any issue yet.
pub data Summary {
  id: Text,
  title: Text,
  planned_at: Moment,
  released_at: Moment?,
  held_solutions: Int,
  unplanned_solutions: Int,
}

pub Summary is Json

pub fn summary(state: State, id: Str, issue: Issue, now: Moment) -> Summary {
  Summary {
    id,
    title: issue.title,
    planned_at: issue.planned_at,
    released_at: issue.released_at,
    held_solutions: issue.solutions.count(solution => state.hold(issue, solution, now) is not none),
    unplanned_solutions: issue.puzzles.count(
      placement => state.issue_with_solution(placement.puzzle) is none
    ),
  }
}
