// The routes by which editors plan issues.
import error
import json { Json }
import time
import server/http { Created, Reply, Request, Response }
import server/saved_state { Tx }
import server/verbs { Verbs }
import ./access { Editor, Viewer }
import ./crossword
import ./issue { EntryDays, Issue, Placement, Solution }
import ./paging { Page }
import ./plan { Plan }
import ./roles { Role }
import ./state { database, max_puzzles_per_issue, State }
import ./warnings
import ./wording { LegibleTitle }

pub fn add_routes(edit router: http.Router<Text>) {
  router.write("POST /issues", create)
  router.read("GET /issues", list)
  router.read("GET /issues/:id", show)
  router.write("PATCH /issues/:id", rename)
  router.write("DELETE /issues/:id", delete)
  router.write("PUT /issues/:id/puzzles/:puzzle", place)
  router.write("DELETE /issues/:id/puzzles/:puzzle", take_out)
  router.write("PUT /issues/:id/solutions/:puzzle", add_solution)
  router.write("DELETE /issues/:id/solutions/:puzzle", take_out_solution)
  router.write("POST /issues/:id/postpone", postpone)

  // This searches the issue as its warnings do, and `allow` may have to list many long phrases.
  limits = http.Options { time_limit: 120s, cpu: 3s, memory: 1 << 30, max_body: 2 << 20 }
  router.with(limits, group => group.write("POST /issues/:id/release", release))
}

type PlannedAt = Moment
  where 2000 <= time.date(it).year <= 2999, "must be in the years 2000 to 2999"

data NewIssue is Json { title: LegibleTitle, planned_at: PlannedAt }

fn create(editor: Editor, request: Request, new: NewIssue) -> Response {
  database.write(request, editor.caller, (state, tx) => {
    id = tx.new_id()
    state.issues.insert(id, Issue { title: new.title, planned_at: new.planned_at })
    Created(plan.of(state, access.writer_for(tx), id, tx.now)).respond()
  })
}

data Summaries is Json { issues: List<plan.Summary>, next: Text? }

fn list(_: Editor, request: Request, page: Page) -> Summaries {
  now = Clock.now()
  database.read(request, state => {
    latest_first = state.issues.all_by(it => it.date).reversed()
    found =
      latest_first.page(page.from, page.limit, (id, issue) => plan.summary(state, id, issue, now))
    Summaries { issues: found.items, next: found.next }
  })
}

fn show(editor: Editor, request: Request, id: Str) -> Plan {
  now = Clock.now()
  database.read(request, state => plan.of(state, access.viewer_for(editor.caller), id, now))
}

fn issue_to_change(state: State, id: Str) -> Issue {
  issue = error.found(state.issues.get(id))
  if issue.is_released() {
    fail error.conflict("The issue has been released.", code: "released")
  }

  issue
}

fn save(edit state: State, tx: Tx, id: Str, take issue: Issue) -> Response {
  state.issues.put(id, issue)
  http.json_of(200, plan.of(state, access.writer_for(tx), id, tx.now))
}

data NewTitle is Json { title: LegibleTitle }

fn rename(editor: Editor, request: Request, id: Str, new: NewTitle) -> Response {
  database.write(request, editor.caller, (state, tx) => {
    save(edit state, tx, id, Issue { ..issue_to_change(state, id), title: new.title })
  })
}

// A solution refers to its puzzle's issue, so it has to be taken out before its puzzle is.
fn check_has_no_solution(state: State, puzzle: Str) {
  if state.issue_with_solution(puzzle) is not none {
    fail error.conflict(
      "Take the puzzle's solution out of its issue first.",
      code: "solution_planned",
    )
  }
}

fn delete(editor: Editor, request: Request, id: Str) -> Response {
  database.write(request, editor.caller, (state, _) => {
    for placement in issue_to_change(state, id).puzzles {
      check_has_no_solution(state, placement.puzzle)
    }

    state.issues.remove(id)
    http.empty(204)
  })
}

// A 409 whose message has text in it. An `error.Error` can't have any, since its message is logged.
fn conflict_reply(code: Str, message: Str) -> Response {
  http.json(409, json.object().put("error", code).put("message", message).finish())
}

data Placing is Json { entry_days: EntryDays?, position: Int? }

fn place(editor: Editor, request: Request, id: Str, puzzle: Str, placing: Placing) -> Response {
  database.write(request, editor.caller, (state, tx) => {
    var issue = issue_to_change(state, id)
    draft = access.puzzle(state, access.writer_for(tx), puzzle).draft
    if (state.issue_with(puzzle) else id) != id {
      fail error.conflict("The puzzle is in another issue.", code: "already_placed")
    }

    if not crossword.check(draft).is_sound() {
      fail error.conflict("The puzzle still has problems.", code: "unsound")
    }

    if not state.missing_images(puzzle, draft).is_empty() {
      fail error.conflict(
        "The puzzle names an image that hasn't been uploaded.",
        code: "missing_image",
      )
    }

    if draft.has_prize() != (placing.entry_days is not none) {
      fail error.bad_request(
        "Send entry_days if the puzzle has a prize, and only then.",
        code: "entry_days",
      )
    }

    is_new = issue.placement(puzzle) is none
    if not issue.place(Placement { puzzle, entry_days: placing.entry_days }, placing.position) {
      fail error.bad_request("The issue has no such position.", code: "position")
    }

    // The store's rules refuse this too, but it has to come before `same_grid`.
    if issue.puzzles.size > max_puzzles_per_issue {
      fail error.conflict("The issue has too many puzzles.")
    }

    if is_new and state.clashing_copy(puzzle, draft, tx.now) is some(other) {
      return conflict_reply(
        "same_grid",
        "Puzzle {other.puzzle} has the same grid, and is in issue {other.issue}.",
      )
    }

    save(edit state, tx, id, issue)
  })
}

fn take_out(editor: Editor, request: Request, id: Str, puzzle: Str) -> Response {
  database.write(request, editor.caller, (state, tx) => {
    var issue = issue_to_change(state, id)
    _ = error.found(issue.placement(puzzle))
    check_has_no_solution(state, puzzle)
    issue.puzzles.retain(placement => placement.puzzle != puzzle)
    save(edit state, tx, id, issue)
  })
}

fn check_not_held(state: State, issue: Issue, solution: Solution, now: Moment) {
  match state.hold(issue, solution, now) else return {
    :not_later => fail error.conflict(
      "A solution has to come in a later issue than its puzzle.",
      code: "not_later",
    )
    :contest_open(until) =>
      fail error.conflict("A solution's contest is open until {until}.", code: "contest_open")
  }
}

fn add_solution(editor: Editor, request: Request, id: Str, puzzle: Str) -> Response {
  database.write(request, editor.caller, (state, tx) => {
    var issue = issue_to_change(state, id)
    if not state.puzzles.has(puzzle) { fail error.not_found() }
    source = state.issue_with(puzzle)
      else fail error.conflict("The puzzle isn't in any issue.", code: "not_placed")
    if (state.issue_with_solution(puzzle) else id) != id {
      fail error.conflict("The solution is in another issue.", code: "already_placed")
    }

    solution = Solution { issue: source, puzzle }
    check_not_held(state, issue, solution, tx.now)
    issue.solutions.push_unique(solution)
    save(edit state, tx, id, issue)
  })
}

fn take_out_solution(editor: Editor, request: Request, id: Str, puzzle: Str) -> Response {
  database.write(request, editor.caller, (state, tx) => {
    var issue = issue_to_change(state, id)
    index = error.found(issue.solutions.find_where(solution => solution.puzzle == puzzle))
    _ = issue.solutions.remove(index)
    save(edit state, tx, id, issue)
  })
}

data NewDate is Json { planned_at: PlannedAt }

fn postpone(editor: Editor, request: Request, id: Str, new: NewDate) -> Response {
  database.write(request, editor.caller, (state, tx) => {
    http.json_of(200, postpone_issue(edit state, tx, id, new.planned_at))
  })
}

// The issue's contests move with it, so the result rechecks each solution that refers to it. One
// that's now too early is held, and stops its own issue from being released.
fn postpone_issue(edit state: State, tx: Tx, id: Str, planned_at: Moment) -> Plan {
  // The verdicts go by the new date, and nothing but that date changes.
  claim if succeeds {
    plan.is_recheck(state, id, result.solutions_elsewhere, tx.now)
  }

  claim state.issues.differs_only_at(old state.issues, id)
  claim if succeeds {
    (old state.issues).row(id) is some(was)
      and was.planned_at <= planned_at
      and state.issues.row(id) == Issue { ..was, planned_at }
  }

  // No held solution stops an editor from postponing.
  claim if (old state.issues).row(id) is some(was)
      and was.released_at is none
      and was.planned_at <= planned_at
      and tx.role >= Role.editor.rank
      and every placement in was.puzzles { state.puzzles.row(placement.puzzle) is not none } {
    succeeds
  }

  issue = issue_to_change(state, id)
  if planned_at < issue.planned_at {
    fail error.conflict(
      "The issue is already planned for {issue.planned_at}.",
      code: "not_postponed",
    )
  }

  state.issues.put(id, Issue { ..issue, planned_at })
  plan.of(state, access.writer_for(tx), id, tx.now)
}

fn issue_to_release(state: State, id: Str, now: Moment) -> Issue {
  issue = issue_to_change(state, id)
  if now < issue.planned_at {
    fail error.conflict("The issue isn't due until {issue.planned_at}.", code: "not_due")
  }

  if issue.puzzles.is_empty() and issue.solutions.is_empty() {
    fail error.conflict("The issue has nothing in it.", code: "empty")
  }

  for solution in issue.solutions { check_not_held(state, issue, solution, now) }
  issue
}

// The puzzles of an issue's solutions whose contests have a right entry, and no draw.
fn awaiting_draw(state: State, viewer: Viewer, issue: Issue) -> List<Text> {
  issue.solutions.map(solution => copy solution.puzzle).filter(puzzle => {
    not state.winners.has(puzzle)
      and state.entries.count_under(puzzle) > 0
      and state.count_right(puzzle, access.puzzle(state, viewer, puzzle).draft) > 0
  })
}

data Releasing is Json { allow: List<Text> = [] }

fn release(
  editor: Editor,
  request: Request,
  id: Str,
  body: http.Body,
  releasing: http.Later<Releasing>,
) -> Response {
  // Other writes wait for a change, so the long search comes first. Refusing is left to the write,
  // which has to answer a repeated request as it did the first.
  (viewer, now) = (access.viewer_for(editor.caller), Clock.now())
  earlier: warnings.PrizeSearch? = database.read(request, state => {
    issue = issue_to_release(state, id, now) catch _ { return none }
    if not awaiting_draw(state, viewer, issue).is_empty() { return none }
    warnings.search_for_prizes(state, viewer, id, issue, now)
  })

  database.write(request, editor.caller, (state, tx) => {
    issue = issue_to_release(state, id, tx.now)
    undrawn = awaiting_draw(state, access.writer_for(tx), issue)
    if not undrawn.is_empty() {
      return conflict_reply("not_drawn", "Draw these puzzles' winners first: {undrawn.join(", ")}.")
    }

    sent = if body.bytes.is_empty() { Releasing {} } else { releasing.read() }
    allowed = Set.of(sent.allow)
    found = warnings.search_for_prizes(state, access.writer_for(tx), id, issue, tx.now, earlier)
    refused = found.words.filter(words => not allowed.has(words))
    if not refused.is_empty() {
      return conflict_reply(
        "prize_in_print",
        "The issue prints prize phrases that weren't allowed: {refused.join(", ")}.",
      )
    }

    save(edit state, tx, id, Issue { ..issue, released_at: tx.now })
  })
}
