// An issue as its editors see it.
import error
import json { Json }
import ./access { Viewer }
import ./issue { Hold, Issue, Solution }
import ./state { State }

pub data PlannedPuzzle { id: Text, title: Text, entry_days: Int?, closes_at: Moment? }

pub data HoldView { code: Text, until: Moment? }

// A solution that's planned for `issue`, of a puzzle that's in `puzzle_issue`.
pub data PlannedSolution { issue: Text, puzzle: Text, puzzle_issue: Text, held: HoldView? }

pub data Plan {
  id: Text,
  title: Text,
  planned_at: Moment,
  released_at: Moment?,
  puzzles: List<PlannedPuzzle>,
  solutions: List<PlannedSolution>,
  solutions_elsewhere: List<PlannedSolution>,
}

pub Plan is Json

fn hold_view(hold: Hold) -> HoldView {
  match hold {
    :not_later => HoldView { code: "not_later", until: none }
    :contest_open(until) => HoldView { code: "contest_open", until }
  }
}

// An overdue issue counts as postponed to the present. This and `is_verdict` are written from
// README.md, and mustn't call issue.stet's code, which they're there to check.
spec fn comes_out(issue: Issue, now: Moment) -> Moment {
  if issue.released_at is some(released) { return released }
  if issue.planned_at < now { now } else { issue.planned_at }
}

// A solution is held just if it wouldn't come after its puzzle, or its contest would still be open.
spec fn is_verdict(state: State, checked: PlannedSolution, now: Moment) -> Bool {
  source = state.issues.row(checked.puzzle_issue) else return false
  printing = state.issues.row(checked.issue) else return false
  (opens, printed) = (comes_out(source, now), comes_out(printing, now))
  placement = source.puzzles.first_where(it => it.puzzle == checked.puzzle) else return false
  closes = opens + 24h * (placement.entry_days else 0)
  held = checked.held else return opens < printed and closes <= printed
  (held.code == "not_later" and printed <= opens and held.until is none)
    or (held.code == "contest_open" and opens < printed < closes and held.until == closes)
}

// Whether `checked` has a verdict on each stored solution that refers to the issue, and no others.
pub spec fn is_recheck(state: State, id: Text, checked: [PlannedSolution], now: Moment) -> Bool {
  (every other_id: Text {
    if state.issues.row(other_id) is some(other) { lists_all_in(checked, id, other_id, other) }
  }) and every one in checked { is_planned(state, id, one) and is_verdict(state, one, now) }
}

spec fn lists_all_in(checked: [PlannedSolution], id: Text, other_id: Text, other: Issue) -> Bool {
  every solution in other.solutions {
    if solution.issue == id {
      any one in checked { one.issue == other_id and one.puzzle == solution.puzzle }
    }
  }
}

spec fn is_planned(state: State, id: Text, checked: PlannedSolution) -> Bool {
  checked.puzzle_issue == id
    and state.issues.row(checked.issue) is some(other)
    and other.solutions.has(Solution { issue: id, puzzle: checked.puzzle })
}

fn planned_solution(
  state: State,
  id: Str,
  issue: Issue,
  solution: Solution,
  now: Moment,
) -> PlannedSolution {
  claim result.issue == id and result.puzzle == solution.puzzle
  claim result.puzzle_issue == solution.issue
  claim if state.issues.row(id) == issue { is_verdict(state, result, now) }

  held = state.hold(issue, solution, now).map(hold => hold_view(hold))
  PlannedSolution { issue: id, puzzle: solution.puzzle, puzzle_issue: solution.issue, held }
}

// Checks every solution that refers to an issue against the dates as they now stand.
fn recheck(state: State, id: Str, now: Moment) -> List<PlannedSolution> {
  claim is_recheck(state, id, result, now)

  referring = state.issues.all_with_key(it => it.refers_to, id).to_list()

  // The index misses no issue that has such a solution.
  prove every other_id: Text {
    if state.issues.row(other_id) is some(other)
        and any solution in other.solutions { solution.issue == id } {
      any row in referring { row.0 == other_id }
    }
  }

  var checked = List<PlannedSolution>()
  for done, (other_id, other) in referring {
    // Nothing has been missed so far.
    invariant every i in 0..done { lists_all_in(checked, id, referring[i].0, referring[i].1) }

    // And all that's listed is right.
    invariant every one in checked { is_planned(state, id, one) and is_verdict(state, one, now) }

    checked += recheck_in(state, id, other_id, other, now)
  }

  checked
}

fn recheck_in(
  state: State,
  id: Str,
  other_id: Str,
  other: Issue,
  now: Moment,
) -> List<PlannedSolution> {
  claim lists_all_in(result, id, other_id, other)
  claim if state.issues.row(other_id) == other {
    every one in result { is_planned(state, id, one) and is_verdict(state, one, now) }
  }

  other.solutions
    .filter(solution => solution.issue == id)
    .map(solution => planned_solution(state, other_id, other, solution, now))
}

pub fn of(state: State, viewer: Viewer, id: Str, now: Moment) -> Plan {
  claim if succeeds { is_recheck(state, id, result.solutions_elsewhere, now) }
  claim if succeeds {
    state.issues.row(id)?.solutions
        == result.solutions.map(own => Solution { issue: own.puzzle_issue, puzzle: own.puzzle })
      and every own in result.solutions { own.issue == id and is_verdict(state, own, now) }
  }

  issue = error.found(state.issues.get(id))
  puzzles = issue.puzzles.map(placement => PlannedPuzzle {
    id: placement.puzzle,
    title: access.puzzle(state, viewer, placement.puzzle).draft.title,
    entry_days: placement.entry_days,
    closes_at: issue.closing_time(placement, now),
  })

  Plan {
    id,
    title: issue.title,
    planned_at: issue.planned_at,
    released_at: issue.released_at,
    puzzles,
    solutions: issue.solutions.map(solution => planned_solution(state, id, issue, solution, now)),
    solutions_elsewhere: recheck(state, id, now),
  }
}

// `unplanned_solutions` counts this issue's puzzles whose solutions aren't in any issue yet.
pub data Summary {
  id: Text,
  title: Text,
  planned_at: Moment,
  released_at: Moment?,
  held_solutions: Int,
  unplanned_solutions: Int,
}

pub Summary is Json

pub fn summary(state: State, id: Str, issue: Issue, now: Moment) -> Summary {
  Summary {
    id,
    title: issue.title,
    planned_at: issue.planned_at,
    released_at: issue.released_at,
    held_solutions: issue.solutions.count(solution => state.hold(issue, solution, now) is not none),
    unplanned_solutions: issue.puzzles.count(
      placement => state.issue_with_solution(placement.puzzle) is none
    ),
  }
}
