// The routes by which editors plan and postpone issues.
import error
import json { Json }
import time
import server/http { Created, Reply, Request, Response }
import server/saved_state { Tx }
import server/verbs { Verbs }
import ./access { Editor, Viewer }
import ./crossword
import ./issue { EntryDays, Issue, Placement, Solution }
import ./paging { Page }
import ./plan { Plan }
import ./roles { Role }
import ./state { database, max_puzzles_per_issue, State }
import ./wording { LegibleTitle }

pub fn add_routes(edit router: http.Router<Text>) {
  router.write("POST /issues", create)
  router.read("GET /issues", list)
  router.read("GET /issues/:id", show)
  router.write("PATCH /issues/:id", rename)
  router.write("DELETE /issues/:id", delete)
  router.write("PUT /issues/:id/puzzles/:puzzle", place)
  router.write("DELETE /issues/:id/puzzles/:puzzle", take_out)
  router.write("PUT /issues/:id/solutions/:puzzle", add_solution)
  router.write("DELETE /issues/:id/solutions/:puzzle", take_out_solution)
  router.write("POST /issues/:id/postpone", postpone)
}

type PlannedAt = Moment
  where 2000 <= time.date(it).year <= 2999, "must be in the years 2000 to 2999"

data NewIssue is Json { title: LegibleTitle, planned_at: PlannedAt }

fn create(editor: Editor, request: Request, new: NewIssue) -> Response {
  database.write(request, editor.caller, (state, tx) => {
    id = tx.new_id()
    state.issues.insert(id, Issue { title: new.title, planned_at: new.planned_at })
    Created(plan.of(state, access.writer_for(tx), id, tx.now)).respond()
  })
}

data Summaries is Json { issues: List<plan.Summary>, next: Text? }

fn list(_: Editor, request: Request, page: Page) -> Summaries {
  now = Clock.now()
  database.read(request, state => {
    latest_first = state.issues.all_by(it => it.date).reversed()
    found =
      latest_first.page(page.from, page.limit, (id, issue) => plan.summary(state, id, issue, now))
    Summaries { issues: found.items, next: found.next }
  })
}

fn show(editor: Editor, request: Request, id: Str) -> Plan {
  now = Clock.now()
  database.read(request, state => plan.of(state, access.viewer_for(editor.caller), id, now))
}

pub fn issue_to_change(state: State, id: Str) -> Issue {
  issue = error.found(state.issues.get(id))
  if issue.is_released() {
    fail error.conflict("The issue has been released.", code: "released")
  }

  issue
}

pub fn save(edit state: State, tx: Tx, id: Str, take issue: Issue) -> Response {
  state.issues.put(id, issue)
  http.json_of(200, plan.of(state, access.writer_for(tx), id, tx.now))
}

data NewTitle is Json { title: LegibleTitle }

fn rename(editor: Editor, request: Request, id: Str, new: NewTitle) -> Response {
  database.write(request, editor.caller, (state, tx) => {
    save(edit state, tx, id, Issue { ..issue_to_change(state, id), title: new.title })
  })
}

// A solution refers to its puzzle's issue, so it has to be taken out before its puzzle is.
fn check_has_no_solution(state: State, puzzle: Str) {
  if state.issue_with_solution(puzzle) is not none {
    fail error.conflict(
      "Take the puzzle's solution out of its issue first.",
      code: "solution_planned",
    )
  }
}

fn delete(editor: Editor, request: Request, id: Str) -> Response {
  database.write(request, editor.caller, (state, _) => {
    for placement in issue_to_change(state, id).puzzles {
      check_has_no_solution(state, placement.puzzle)
    }

    state.issues.remove(id)
    http.empty(204)
  })
}

// A 409 whose message has text in it. An `error.Error` can't have any, since its message is logged.
pub fn conflict_reply(code: Str, message: Str) -> Response {
  http.json(409, json.object().put("error", code).put("message", message).finish())
}

data Placing is Json { entry_days: EntryDays?, position: Int? }

fn place(editor: Editor, request: Request, id: Str, puzzle: Str, placing: Placing) -> Response {
  database.write(request, editor.caller, (state, tx) => {
    var issue = issue_to_change(state, id)
    draft = access.puzzle(state, access.writer_for(tx), puzzle).draft
    if (state.issue_with(puzzle) else id) != id {
      fail error.conflict("The puzzle is in another issue.", code: "already_placed")
    }

    if not crossword.check(draft).is_sound() {
      fail error.conflict("The puzzle still has problems.", code: "unsound")
    }

    if not state.missing_images(puzzle, draft).is_empty() {
      fail error.conflict(
        "The puzzle names an image that hasn't been uploaded.",
        code: "missing_image",
      )
    }

    if draft.has_prize() != (placing.entry_days is not none) {
      fail error.bad_request(
        "Send entry_days if the puzzle has a prize, and only then.",
        code: "entry_days",
      )
    }

    is_new = issue.placement(puzzle) is none
    if not issue.place(Placement { puzzle, entry_days: placing.entry_days }, placing.position) {
      fail error.bad_request("The issue has no such position.", code: "position")
    }

    // The store's rules refuse this too, but it has to come before `same_grid`.
    if issue.puzzles.size > max_puzzles_per_issue {
      fail error.conflict("The issue has too many puzzles.")
    }

    if is_new and state.clashing_copy(puzzle, draft, tx.now) is some(other) {
      return conflict_reply(
        "same_grid",
        "Puzzle {other.puzzle} has the same grid, and is in issue {other.issue}.",
      )
    }

    save(edit state, tx, id, issue)
  })
}

fn take_out(editor: Editor, request: Request, id: Str, puzzle: Str) -> Response {
  database.write(request, editor.caller, (state, tx) => {
    var issue = issue_to_change(state, id)
    _ = error.found(issue.placement(puzzle))
    check_has_no_solution(state, puzzle)
    issue.puzzles.retain(placement => placement.puzzle != puzzle)
    save(edit state, tx, id, issue)
  })
}

pub fn check_not_held(state: State, issue: Issue, solution: Solution, now: Moment) {
  match state.hold(issue, solution, now) else return {
    :not_later => fail error.conflict(
      "A solution has to come in a later issue than its puzzle.",
      code: "not_later",
    )
    :contest_open(until) =>
      fail error.conflict("A solution's contest is open until {until}.", code: "contest_open")
  }
}

fn add_solution(editor: Editor, request: Request, id: Str, puzzle: Str) -> Response {
  database.write(request, editor.caller, (state, tx) => {
    var issue = issue_to_change(state, id)
    if not state.puzzles.has(puzzle) { fail error.not_found() }
    source = state.issue_with(puzzle)
      else fail error.conflict("The puzzle isn't in any issue.", code: "not_placed")
    if (state.issue_with_solution(puzzle) else id) != id {
      fail error.conflict("The solution is in another issue.", code: "already_placed")
    }

    solution = Solution { issue: source, puzzle }
    check_not_held(state, issue, solution, tx.now)
    issue.solutions.push_unique(solution)
    save(edit state, tx, id, issue)
  })
}

fn take_out_solution(editor: Editor, request: Request, id: Str, puzzle: Str) -> Response {
  database.write(request, editor.caller, (state, tx) => {
    var issue = issue_to_change(state, id)
    index = error.found(issue.solutions.find_where(solution => solution.puzzle == puzzle))
    _ = issue.solutions.remove(index)
    save(edit state, tx, id, issue)
  })
}

data NewDate is Json { planned_at: PlannedAt }

fn postpone(editor: Editor, request: Request, id: Str, new: NewDate) -> Response {
  database.write(request, editor.caller, (state, tx) => {
    http.json_of(200, postpone_issue(edit state, tx, id, new.planned_at))
  })
}

// The issue's contests move with it, so the result rechecks each solution that refers to it. One
// that's now too early is held, and stops its own issue from being released.
fn postpone_issue(edit state: State, tx: Tx, id: Str, planned_at: Moment) -> Plan {
  // The verdicts go by the new date, and nothing but that date changes.
  claim if succeeds {
    plan.is_recheck(state, id, result.solutions_elsewhere, tx.now)
  }

  claim state.issues.differs_only_at(old state.issues, id)
  claim if succeeds {
    (old state.issues).row(id) is some(was)
      and was.planned_at <= planned_at
      and state.issues.row(id) == Issue { ..was, planned_at }
  }

  // No held solution stops an editor from postponing.
  claim if (old state.issues).row(id) is some(was)
      and was.released_at is none
      and was.planned_at <= planned_at
      and tx.role >= Role.editor.rank
      and every placement in was.puzzles { state.puzzles.row(placement.puzzle) is not none } {
    succeeds
  }

  issue = issue_to_change(state, id)
  if planned_at < issue.planned_at {
    fail error.conflict(
      "The issue is already planned for {issue.planned_at}.",
      code: "not_postponed",
    )
  }

  state.issues.put(id, Issue { ..issue, planned_at })
  plan.of(state, access.writer_for(tx), id, tx.now)
}
