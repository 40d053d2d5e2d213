// These tests break each rule in `State.rules` on purpose. The routes never do, so nothing else
// would notice if a rule were weakened.
import ./issue { EntryDays }
import ./samples { boat, illustrated_boat, padded, prize_boat }

const today = Moment.epoch() + 24h * 100

// Returns the name of the rule that refuses this edit, or its message if it has one.
fn broken_rule(before: State, user_id: Str, role: Role, make_edit: fn(edit State)) -> Text? {
  var after = copy before, tx = saved_state.fake_tx(user_id, today, role.rank)
  make_edit(edit after)
  saved_state.run_rules(before, after, edit tx)
  tx.broken_rule.map(failure => "{failure.text()}")
}

fn add_issue(edit state: State, id: Str) {
  state.issues.put(id, Issue { title: "Kryss", planned_at: Moment.epoch() })
}

test "only an editor changes an issue" {
  expect broken_rule(State {}, "eva", :editor, state => add_issue(edit state, "1")) is none
  expect broken_rule(State {}, "sam", :setter, state => add_issue(edit state, "1"))
    == "only an editor changes an issue"
}

test "there are at most 10,000 issues" {
  var full = State {}
  for number in 0..10_000 { add_issue(edit full, "{number}") }
  expect broken_rule(full, "eva", :editor, state => add_issue(edit state, "0")) is none
  expect broken_rule(full, "eva", :editor, state => add_issue(edit state, "one more"))
    == "There are too many issues."
}

fn add_puzzle(edit state: State, id: Str, setter: Str) {
  state.puzzles.put(id, Private(setter, boat()))
}

test "only its setter or an editor changes a puzzle, and it stays the setter's" {
  var before = State {}
  add_puzzle(edit before, "p", "sam")
  expect broken_rule(before, "sam", :setter, state => state.puzzles.remove("p")) is none
  expect broken_rule(before, "eva", :editor, state => state.puzzles.remove("p")) is none

  rule = "only its setter or an editor changes a puzzle, and it stays the setter's"
  expect broken_rule(before, "siv", :setter, state => state.puzzles.remove("p")) == rule
  expect broken_rule(before, "sam", :subscriber, state => state.puzzles.remove("p")) == rule
  expect broken_rule(before, "siv", :setter, state => add_puzzle(edit state, "q", "sam")) == rule
  expect broken_rule(before, "eva", :editor, state => add_puzzle(edit state, "p", "eva")) == rule
}

test "a setter has at most 10,000 puzzles" {
  var before = State {}
  empty = Private("sam", Draft { title: "Kryss", rows: 1, columns: 1 })
  for number in 1..10_000 { before.puzzles.put("{number}", empty) }
  expect broken_rule(before, "sam", :setter, state => add_puzzle(edit state, "p", "sam")) is none

  add_puzzle(edit before, "p", "sam")
  expect broken_rule(before, "sam", :setter, state => add_puzzle(edit state, "q", "sam"))
    == "You have too many puzzles."
}

fn place(edit state: State, issue: Str, puzzle: Str, entry_days: EntryDays? = none) {
  expect state.issues.update(issue, it => it.puzzles.push(Placement { puzzle, entry_days }))
}

test "a puzzle is sound when it's placed, and has a contest if it has a prize" {
  var before = State {}
  add_issue(edit before, "1")
  before.puzzles.put("prize", Private("sam", prize_boat()))
  before.puzzles.put("no image", Private("sam", illustrated_boat()))
  before.puzzles.put("faulty", Private("sam", Draft { ..boat(), rows: 5 }))
  expect broken_rule(before, "eva", :editor, state => place(edit state, "1", "prize", 14)) is none

  puzzle = each("prize", "faulty", "no image", "missing")
  expect broken_rule(before, "eva", :editor, state => place(edit state, "1", puzzle))
    == "a puzzle is sound when it's placed, and has a contest if it has a prize"
}

test "a puzzle with no prize has no contest, and one that's placed keeps its contest" {
  var before = with_contest(none)
  add_puzzle(edit before, "plain", "sam")

  rule = "a puzzle is sound when it's placed, and has a contest if it has a prize"
  expect broken_rule(before, "eva", :editor, state => place(edit state, "1", "plain", 14)) == rule
  expect broken_rule(before, "eva", :editor, state => {
    expect state.issues.update("1", it => it.puzzles[0].entry_days = none)
  }) == rule
}

test "no puzzle is placed if it or a copy would give a contest away" {
  released_at = each(none, some(today - 24h * 14 + 1ms), some(today - 24h * 14))
  var before = with_contest(released_at)
  add_puzzle(edit before, "plain", "siv")
  before.puzzles.put("prize", Private("siv", prize_boat()))

  rule = "no puzzle is placed if it or a copy would give a contest away"
  expect broken_rule(before, "eva", :editor, state => place(edit state, "2", "prize", 1)) == rule
  expect broken_rule(before, "eva", :editor, state => place(edit state, "2", "plain"))
    == if released_at == today - 24h * 14 { none } else { rule }
}

test "copies that are already in an issue can be moved, given other days and released" {
  var before = with_contest(none)
  before.puzzles.put("plain", Private("sam", padded(boat(), top: each(0, 1))))
  place(edit before, "1", "plain")
  expect broken_rule(before, "eva", :editor, state => {
    expect state.issues.update("1", it => {
      expect it.place(Placement { puzzle: "p", entry_days: 7 }, 2)
    })

    release(edit state, "1", today)
  }) is none
}

test "a new puzzle is in no issue" {
  var before = State {}
  add_issue(edit before, "1")
  place(edit before, "1", "p")
  expect broken_rule(before, "sam", :setter, state => add_puzzle(edit state, "p", "sam"))
    == "a new puzzle is in no issue"
}

test "a puzzle doesn't change while it's in an issue" {
  var before = State {}
  add_issue(edit before, "1")
  add_puzzle(edit before, "p", "sam")
  place(edit before, "1", "p")

  rule = "a puzzle doesn't change while it's in an issue"
  expect broken_rule(before, "eva", :editor, state => state.puzzles.remove("p")) == rule
  expect broken_rule(
    before,
    "sam",
    :setter,
    state => state.puzzles.put("p", Private("sam", prize_boat())),
  ) == rule
}

fn add_image(edit state: State, puzzle: Str, name: Str, contents: Str) {
  image = Image { file: attachments.fake_file(contents), media_type: "image/png" }
  state.images.put((puzzle, name), image)
}

test "no image of a puzzle is added, replaced or removed while it's in an issue" {
  var before = State {}
  add_issue(edit before, "1")
  add_puzzle(edit before, "p", "sam")
  add_image(edit before, "p", "field", "rye")
  is_placed = each(false, true)
  if is_placed { place(edit before, "1", "p") }

  rule: Text? = if is_placed { "a puzzle doesn't change while it's in an issue" } else { none }
  name = each("field", "new")
  expect broken_rule(before, "sam", :setter, state => add_image(edit state, "p", name, "oats"))
    == rule
  expect broken_rule(before, "sam", :setter, state => state.images.remove(("p", "field"))) == rule
}

test "an issue has at most 50 puzzles" {
  var before = State {}
  add_issue(edit before, "1")
  for number in 1..=51 { add_puzzle(edit before, "{number}", "sam") }
  expect broken_rule(
    before,
    "eva",
    :editor,
    state => for n in 1..=50 { place(edit state, "1", "{n}") },
  ) is none
  expect broken_rule(
    before,
    "eva",
    :editor,
    state => for n in 1..=51 { place(edit state, "1", "{n}") },
  ) == "The issue has too many puzzles."
}

fn release(edit state: State, issue: Str, moment: Moment?) {
  expect state.issues.update(issue, it => it.released_at = moment)
}

test "an issue is dated by its release" {
  var before = State {}
  add_issue(edit before, "1")
  expect broken_rule(before, "eva", :editor, state => release(edit state, "1", today)) is none
  expect broken_rule(before, "eva", :editor, state => release(edit state, "1", today - 1ms))
    == "an issue is dated by its release"
}

test "a released issue never changes" {
  var before = State {}
  add_issue(edit before, "1")
  add_puzzle(edit before, "p", "sam")
  release(edit before, "1", today)

  rule = "a released issue never changes"
  expect broken_rule(before, "eva", :editor, state => state.issues.remove("1")) == rule
  expect broken_rule(before, "eva", :editor, state => release(edit state, "1", none)) == rule
  expect broken_rule(before, "eva", :editor, state => place(edit state, "1", "p")) == rule
}

fn add_solution(edit state: State, issue: Str, source: Str, puzzle: Str) {
  expect state.issues.update(issue, it => it.solutions.push(Solution { issue: source, puzzle }))
}

// Issue 1 has a contest of 14 days, and issue 2 has its solution.
fn with_contest(released_at: Moment?) -> State {
  var state = State {}
  for id in ["1", "2"] { add_issue(edit state, id) }
  state.puzzles.put("p", Private("sam", prize_boat()))
  place(edit state, "1", "p", 14)
  release(edit state, "1", released_at)
  add_solution(edit state, "2", "1", "p")
  state
}

test "no solution is released before its contest closes" {
  closed = with_contest(today - 24h * 14)
  expect broken_rule(closed, "eva", :editor, state => release(edit state, "2", today)) is none

  open = with_contest(each(none, some(today - 24h * 14 + 1ms)))
  expect broken_rule(open, "eva", :editor, state => release(edit state, "2", today))
    == "no solution is released before its contest closes"
}

test "each solution waits for its own contest, though another of the same issue has closed" {
  var before = with_contest(today - 24h * 14)
  before.puzzles.put("longer", Private("sam", prize_boat()))
  place(edit before, "1", "longer", 15)
  expect broken_rule(before, "eva", :editor, state => release(edit state, "2", today)) is none

  add_solution(edit before, "2", "1", "longer")
  expect broken_rule(before, "eva", :editor, state => release(edit state, "2", today))
    == "no solution is released before its contest closes"
}

test "a solution doesn't come out along with its puzzle, even with no contest" {
  var before = State {}
  for id in ["1", "2"] { add_issue(edit before, id) }
  add_puzzle(edit before, "p", "sam")
  place(edit before, "1", "p")
  add_solution(edit before, each("1", "2"), "1", "p")
  expect broken_rule(before, "eva", :editor, state => {
    for id in ["1", "2"] { release(edit state, id, today) }
  }) == "no solution is released before its contest closes"
}

test "a solution refers to the issue that has its puzzle" {
  before = with_contest(none)
  rule = "a solution refers to the issue that has its puzzle"
  expect broken_rule(before, "eva", :editor, state => state.issues.remove("2")) is none
  expect broken_rule(before, "eva", :editor, state => state.issues.remove("1")) == rule
  expect broken_rule(before, "eva", :editor, state => add_solution(edit state, "2", "1", "q"))
    == rule
}

test "an issue has at most 100 solutions" {
  var before = State {}
  add_issue(edit before, "last")
  for n in 1..=101 {
    add_issue(edit before, "{n}")
    place(edit before, "{n}", "{n}")
    if n < 100 { add_solution(edit before, "last", "{n}", "{n}") }
  }

  expect broken_rule(
    before,
    "eva",
    :editor,
    state => add_solution(edit state, "last", "100", "100"),
  ) is none
  add_solution(edit before, "last", "100", "100")
  expect broken_rule(
    before,
    "eva",
    :editor,
    state => add_solution(edit state, "last", "101", "101"),
  ) == "The issue has too many solutions."
}

fn enter(edit state: State, reader: Str, phrase: Str = "GRÖTÄR") {
  entry = Entry { phrase, name: "Ann", town: "Mora", contact: "Box 1", entered_at: today }
  state.entries.put(("p", reader), Private(reader, entry))
}

test "an entry is an eligible reader's own" {
  var before = with_contest(today)
  enter(edit before, "ann", "GRÖTEN")
  expect broken_rule(before, "ann", :subscriber, state => enter(edit state, "ann")) is none

  rule = "an entry is an eligible reader's own"
  expect broken_rule(before, "bo", :subscriber, state => enter(edit state, "ann")) == rule
  expect broken_rule(before, "sam", :subscriber, state => enter(edit state, "sam")) == rule
  role = each(Role.visitor, Role.setter, Role.editor)
  expect broken_rule(before, "ann", role, state => enter(edit state, "ann")) == rule
}

test "an entry is only taken while its contest is open" {
  var open = with_contest(today - 24h * 14 + 1ms)
  expect broken_rule(open, "ann", :subscriber, state => enter(edit state, "ann")) is none

  var drawn = copy open
  draw(edit drawn, ["bo"])
  release(edit open, "2", today + 24h)
  for before in [open, drawn, with_contest(none), with_contest(today - 24h * 14), State {}] {
    expect broken_rule(before, "ann", :subscriber, state => enter(edit state, "ann"))
      == "an entry is only taken while its contest is open"
  }
}

fn draw(edit state: State, readers: [Text], town: Str = "Mora") {
  state.winners.put("p", Private(editors, readers.map(reader => Winner {
    reader,
    name: "Ann",
    town,
  })))
}

// Ann and Bo are right, and Cia is wrong.
fn with_entries(released_at: Moment? = today - 24h * 14) -> State {
  var state = with_contest(released_at)
  for reader in ["ann", "bo"] { enter(edit state, reader) }
  enter(edit state, "cia", "GROTÄR")
  state
}

test "only its reader removes an entry, in any role and at any time" {
  (before, role) = (with_entries(each(today, today - 24h * 14)), each(Role.all))
  expect broken_rule(before, "ann", role, state => state.entries.remove(("p", "ann"))) is none
  expect broken_rule(before, each("bo", ""), role, state => state.entries.remove(("p", "ann")))
    == "only its reader removes an entry"
}

test "only an editor draws a contest, and not before it closes" {
  expect broken_rule(with_entries(), "eva", :editor, state => draw(edit state, ["bo", "ann"]))
    is none
  expect broken_rule(with_entries(), "sam", :setter, state => draw(edit state, ["ann"]))
    == "only an editor draws or changes winners"

  open = with_entries(each(none, some(today - 24h * 14 + 1ms)))
  expect broken_rule(open, "eva", :editor, state => draw(edit state, ["ann"]))
    == "no contest is drawn before it closes"
}

test "every winner is a different reader whose entry is right" {
  second = each("ann", "cia", "dan")
  expect broken_rule(with_entries(), "eva", :editor, state => draw(edit state, ["ann", second]))
    == "every winner is a different reader whose entry is right"
}

test "a reader who has withdrawn can't be drawn, but stays a winner if they already were" {
  var before = with_entries()
  before.entries.remove(("p", "ann"))
  expect broken_rule(before, "eva", :editor, state => draw(edit state, ["ann"]))
    == "every winner is a different reader whose entry is right"

  draw(edit before, ["ann"])
  expect broken_rule(before, "eva", :editor, state => draw(edit state, ["ann"], "Orsa")) is none
  expect broken_rule(before, "eva", :editor, state => draw(edit state, ["bo"]))
    == "who won never changes"
}

test "who won never changes" {
  var before = with_entries()
  draw(edit before, ["ann", "bo"])
  expect broken_rule(before, "eva", :editor, state => draw(edit state, ["ann", "bo"], "Orsa"))
    is none

  rule = "who won never changes"
  expect broken_rule(before, "eva", :editor, state => draw(edit state, ["bo", "ann"])) == rule
  expect broken_rule(before, "eva", :editor, state => draw(edit state, ["ann"])) == rule
  expect broken_rule(before, "eva", :editor, state => state.winners.remove("p")) == rule
}

test "no solution is released with a right entry and no draw" {
  var before = with_entries()
  expect broken_rule(before, "eva", :editor, state => release(edit state, "2", today))
    == "no solution is released with a right entry and no draw"

  draw(edit before, ["ann"])
  expect broken_rule(before, "eva", :editor, state => release(edit state, "2", today)) is none
}

test "a released solution's winners never change, and it gains none" {
  var before = with_entries()
  if each(true, false) { draw(edit before, ["ann"]) }
  release(edit before, "2", today)
  expect broken_rule(before, "eva", :editor, state => draw(edit state, ["ann"], "Orsa"))
    == "a released solution's winners never change"
}
