// What the scenes about contests share.
import json
import time
import server/scenarios { Reply, TestClient }
import ./samples { boat, prize_row, readme_boat, varied }
import ./scenes {
  add_issue, add_puzzle, add_to_issue, member, publisher, set_clock, signed_in, try_release,
  try_solution,
}

// README.md's puzzle, which Sam has set, and whose prize phrase is SÖT. It's out in the first issue
// with 14 days, and its solution is planned in the second, which is due when entries close.
pub data RunningContest {
  editor: TestClient,
  id: Text,
  first: Text,
  second: Text,
  closes_at: Moment,
}

pub fn RunningContest.new() -> RunningContest {
  editor = publisher()
  (first, id) =
    (add_issue(editor, "2027-03-01"), add_puzzle(member("sam", "setter"), readme_boat()))
  expect editor.put("{first}/puzzles/{id}", `{"entry_days":14}`).status() == 200
  deadline = try_release(editor, first).text_at("puzzles.0.closes_at")
  planned = json.object().put("title", "Kryss").put("planned_at", deadline).finish()
  second = "/issues/{editor.post("/issues", planned).text_at("id")}"
  expect try_solution(editor, second, id).status() == 200
  RunningContest {
    editor,
    id,
    first,
    second,
    closes_at: time.parse(deadline) else panic("that's a time"),
  }
}

pub fn RunningContest.close(self) { set_clock(@closes_at) }

pub fn entry_path(puzzle: Str) -> Text { "/magazine/puzzles/{puzzle}/entry" }

pub fn form(phrase: Str, name: Str = "Ann", town: Str = "Mora", contact: Str = "Box 1") -> Text {
  json.object()
    .put("phrase", phrase)
    .put("name", name)
    .put("town", town)
    .put("contact", contact)
    .finish()
}

pub fn RunningContest.enter(self, reader: TestClient, phrase: Str) -> Reply {
  reader.put(entry_path(@id), form(phrase, reader.name, contact: "{reader.name}@example.com"))
}

// Returns a new subscriber who has entered.
pub fn RunningContest.entrant(self, name: Str, phrase: Str) -> TestClient {
  reader = member(name, "subscriber")
  expect @enter(reader, phrase).status() == 200
  reader
}

pub fn RunningContest.withdraw(self, reader: TestClient) -> Reply { reader.delete(entry_path(@id)) }

pub fn RunningContest.report(self) -> Reply { @editor.get("/contests/{@id}") }

pub fn RunningContest.draw(self, winners: Int) -> Reply {
  @editor.post("/contests/{@id}/draw", json.object().put("winners", winners).finish())
}

pub fn RunningContest.correct(self, place: Str, body: Str) -> Reply {
  @editor.patch("/contests/{@id}/winners/{place}", body)
}

// Ann and Bo are right. Cia is wrong, and so is Dan in the end.
pub fn contest_with_entries() -> RunningContest {
  contest = RunningContest()
  for (name, phrase) in [("ann", "söt"), ("bo", "S-O\u{308} T"), ("cia", "sot"), ("dan", "söt")] {
    _ = contest.entrant(name, phrase)
  }

  expect contest.enter(signed_in("dan"), "söl").status() == 200
  contest
}

// The ids of a released puzzle with no prize, of prize puzzles in an unreleased issue and in none,
// and of no puzzle at all.
pub fn puzzles_with_no_contest(editor: TestClient) -> List<Text> {
  (released, planned) = (add_issue(editor, "2027-03-01"), add_issue(editor, "2027-03-01"))
  plain = add_to_issue(editor, released, varied(boat(), 'L'))
  expect try_release(editor, released).status() == 200
  [
    plain,
    add_to_issue(editor, planned, prize_row("ÅS")),
    add_puzzle(editor, prize_row("ÖL")),
    "unknown",
  ]
}
