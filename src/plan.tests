// Compares the server with a plain model of README.md's rules about dates, on generated schedules.
// The model mustn't call issue.stet or plan.stet, which it's there to check.
import time
import server/scenarios { kill, move_clock, Reply, start, TestClient }
import ./samples { plain_row, prize_row }
import ./scenes { add_puzzle, in_magazine, publisher, try_release, try_solution, with_server }

with scenarios

type Which = Int where 0 <= it <= 3
type Days = Int where 0 <= it <= 3

// The model counts whole minutes from the scene's start, which hides the time that requests take.
const day = 24 * 60

fn scene_start() -> Moment {
  time.parse("2027-03-01T09:00:00Z") else panic("that's a time")
}

fn moment_of(minute: Int) -> Text { time.format(scene_start() + 1m * minute) }
fn minute_of(moment: Moment) -> Int { (moment - scene_start()).seconds() / 60 }

data ModelIssue { id: Text, planned: Int, released: Int? = none }

fn ModelIssue.path(self) -> Text { "/issues/{@id}" }

// A puzzle with 0 `entry_days` has no contest.
data ModelPuzzle { id: Text, issue: Which, entry_days: Days, solved_in: Which? = none }

data Model { issues: List<ModelIssue> = [], puzzles: List<ModelPuzzle> = [], now: Int = 0 }

fn Model.date(self, issue: Which) -> Int {
  @issues[issue].released else max(@issues[issue].planned, @now)
}

// The code of what holds a puzzle's solution in an issue, and until when.
fn Model.verdict(self, puzzle: ModelPuzzle, issue: Which) -> (Text?, Int?) {
  time_to_enter = @date(issue) - @date(puzzle.issue)
  if time_to_enter <= 0 { return ("not_later", none) }
  if time_to_enter >= puzzle.entry_days * day { return (none, none) }
  ("contest_open", @date(puzzle.issue) + puzzle.entry_days * day)
}

fn refusal(reply: Reply) -> Text? {
  if reply.status() == 200 { return none }
  expect reply.status() == 409
  reply.text_at("error")
}

fn Model.expect_listed(self, listed: [PlannedSolution], puzzles: [ModelPuzzle]) {
  expect listed.size == puzzles.count(puzzle => puzzle.solved_in is not none)
  for puzzle in puzzles {
    solved_in = puzzle.solved_in else continue
    one = listed.first_where(it => it.puzzle == puzzle.id) else panic("a solution isn't listed")
    expect one.issue == @issues[solved_in].id and one.puzzle_issue == @issues[puzzle.issue].id
    expect (one.held?.code, (one.held?.until).map(until => minute_of(until)))
      == @verdict(puzzle, solved_in)
  }
}

fn Model.expect_plan(self, reply: Reply, issue: Which) {
  sent = json.decode<Plan>(reply.body)
  expect minute_of(sent.planned_at) == @issues[issue].planned
  @expect_listed(sent.solutions_elsewhere, @puzzles.filter(puzzle => puzzle.issue == issue))
  @expect_listed(sent.solutions, @puzzles.filter(puzzle => puzzle.solved_in == issue))
}

fn Model.add_issue(edit self, editor: TestClient, planned: Int) {
  body = json.object().put("title", "Kryss").put("planned_at", moment_of(planned)).finish()
  @issues.push(ModelIssue { id: editor.post("/issues", body).text_at("id"), planned })
}

fn Model.add_puzzle(edit self, editor: TestClient, issue: Which, entry_days: Days) {
  answer = ["ÅS", "ÖS", "AS", "OS"][@puzzles.size]
  (draft, body) = if entry_days == 0 {
    (plain_row(answer), json.object().finish())
  } else {
    (prize_row(answer), json.object().put("entry_days", entry_days).finish())
  }

  id = add_puzzle(editor, draft)
  expect editor.put("{@issues[issue].path()}/puzzles/{id}", body).status() == 200
  @puzzles.push(ModelPuzzle { id, issue, entry_days })
}

fn Model.plan_solution(edit self, editor: TestClient, which: Which, issue: Which) {
  puzzle = @puzzles[which]
  expected: Text? = if @issues[issue].released is not none {
    "released"
  } else if (puzzle.solved_in else issue) != issue {
    "already_placed"
  } else {
    @verdict(puzzle, issue).0
  }

  expect refusal(try_solution(editor, @issues[issue].path(), puzzle.id)) == expected
  if expected is none { @puzzles[which].solved_in = issue }
}

fn Model.take_out_solution(edit self, editor: TestClient, which: Which) {
  issue = @issues[@puzzles[which].solved_in else return]
  refused = refusal(editor.delete("{issue.path()}/solutions/{@puzzles[which].id}"))
  expect refused == if issue.released is none { none } else { "released" }
  if refused is none { @puzzles[which].solved_in = none }
}

fn Model.postpone(edit self, editor: TestClient, issue: Which, days: Days) {
  planned = @issues[issue].planned + days * day
  body = json.object().put("planned_at", moment_of(planned)).finish()
  reply = editor.post("{@issues[issue].path()}/postpone", body)
  if @issues[issue].released is none {
    @issues[issue].planned = planned
    @expect_plan(reply, issue)
  } else {
    expect refusal(reply) == "released"
  }
}

// An issue with several held solutions may be refused for any of them.
fn Model.reasons_not_to_release(self, issue: Which) -> List<Text> {
  if @issues[issue].released is not none { return ["released"] }
  if @now < @issues[issue].planned { return ["not_due"] }
  solved = @puzzles.filter(puzzle => puzzle.solved_in == issue)
  if solved.is_empty() and not @puzzles.any(puzzle => puzzle.issue == issue) { return ["empty"] }
  solved.filter_map(puzzle => @verdict(puzzle, issue).0)
}

fn Model.release(edit self, editor: TestClient, issue: Which) {
  reasons = @reasons_not_to_release(issue)
  if refusal(try_release(editor, @issues[issue].path())) is some(code) {
    expect reasons.has(code)
  } else {
    expect reasons == []
    @issues[issue].released = @now
  }
}

fn Model.wait(edit self, minutes: Int) {
  move_clock(1m * minutes)
  @now += minutes
}

data Listing is Json { issues: List<Summary> }

fn Model.expect_every_issue(self, editor: TestClient) {
  listed = json.decode<Listing>(editor.get("/issues").body).issues
  for which, issue in @issues {
    @expect_plan(editor.get(issue.path()), which)
    expect editor.get(in_magazine(issue.path())).status()
      == if issue.released is none { 404 } else { 200 }

    counts = listed.first_where(it => it.id == issue.id) else panic("an issue isn't listed")
    expect counts.held_solutions
      == @puzzles.count(it => it.solved_in == which and @verdict(it, which).0 is not none)
    expect counts.unplanned_solutions
      == @puzzles.count(it => it.issue == which and it.solved_in is none)
  }
}

type Action =
  | postpone(issue: Which, days: Days)
  | move_solution(puzzle: Which, to: Which)
  | release(issue: Which)
  | wait(Days)
  | restart

test "on any schedule, a postponement's reply and every hold are as the model has them" (
  gaps: [Days; 4],
  puzzles: [(Which, Days); 4],
  actions: [Action; 8],
  last_delays: [Days; 4],
) {
  set_time_limit(5m)
  with_server(() => {
    pia = publisher()
    var model = Model {}
    model.wait(1)
    for i in 0..4 { model.add_issue(pia, gaps[..i + 1].sum(gap => gap * day)) }

    // Each solution starts in the first issue that takes it, where a short delay is enough to hold
    // it.
    for which, (issue, entry_days) in puzzles {
      model.add_puzzle(pia, issue % 3, entry_days)
      for later in 0..4 { model.plan_solution(pia, which, later) }
    }

    for action in actions {
      model.wait(1)
      match action {
        :postpone(issue, days) => model.postpone(pia, issue, days)
        :move_solution(puzzle, to) => {
          model.take_out_solution(pia, puzzle)
          model.plan_solution(pia, puzzle, to)
        }
        :release(issue) => model.release(pia, issue)
        :wait(days) => model.wait(days * day)
        :restart => {
          kill()
          start([])
        }
      }

      model.wait(1)
      model.expect_every_issue(pia)
    }

    // Every run ends by postponing each issue, and then releasing whatever can be, day by day.
    for issue, days in last_delays { model.postpone(pia, issue, days) }
    for _ in 0..4 {
      model.wait(day)
      for issue in 0..4 {
        model.wait(1)
        model.release(pia, issue)
      }
    }

    model.expect_every_issue(pia)
  })
}
