// Tests of the server as a whole. Those that take `set_up_setter` find each route by themselves,
// including any that's added later.
import json
import tasks
import server/access_test { Customer }
import server/request_search
import server/scenarios { Reply, TestClient, anonymous, move_clock, power_loss, start }
import server/two_worlds
import ./alphabet
import ./contest_scenes { entry_path, form }
import ./draft { Draft }
import ./samples { boat, illustrated_boat, png, prize_boat, prize_row, varied }
import ./scenes {
  add_issue, add_puzzle, add_to_issue, go_to, in_magazine, keyed, member, publisher, signed_in,
  try_postpone, try_release, try_solution, with_server,
}

with scenarios

// Each setter has a draft of their own. The publisher takes other puzzles through every stage.
fn set_up_setter(name: Str) -> Customer {
  (setter, pia) = (member(name, "setter"), publisher())
  own = add_puzzle(setter, Draft { ..illustrated_boat(), title: "Av {name}" })
  _ = setter.call_with_bytes("PUT", "/puzzles/{own}/images/field", png())

  (first, second) = (add_issue(pia, "2027-03-01"), add_issue(pia, "2027-03-20"))
  printed = add_puzzle(pia, illustrated_boat())
  _ = pia.call_with_bytes("PUT", "/puzzles/{printed}/images/field", png())
  _ = pia.put("{first}/puzzles/{printed}", `{}`)
  initial = alphabet.letter_of(name.char_list()[0]) else panic("a name begins with a letter")
  contest = add_to_issue(pia, first, prize_row("{initial}Å"))
  _ = try_solution(pia, second, contest)
  _ = add_to_issue(pia, second, boat())
  _ = try_postpone(pia, second, "2027-03-21")
  _ = try_release(pia, first)
  _ = setter.get("/magazine/puzzles/{printed}/images/1")
  reader = member("{name}reader", "subscriber")
  expect reader.put(entry_path(contest), form("{initial}Å", name)).status() == 200

  spare = signed_in(name)
  Customer {
    people: [setter, reader],
    staff: [pia],
    staff_only: ["/contests/*", "/issues/*", "/members/*"],
    leavers: [(spare, spare.new_request("POST", "/logout", ""))],
  }
}

test "each route keeps setters apart" {
  set_time_limit(5m)
  access_test.run(with_server, set_up_setter, [:shared("/magazine/*")])
}

test "no sequence of requests breaks a rule" (seed: request_search.Seed) {
  set_time_limit(5m)
  request_search.run(with_server, seed, set_up_setter)
}

test "while a contest is open, nothing that others can ask for depends on its answers" {
  set_time_limit(5m)
  two_worlds.run(with_server, worlds => {
    (pia, sam) = (publisher(), member("sam", "setter"))
    outsiders = [member("bo", "subscriber"), member("siv", "setter"), anonymous()]
    id = add_puzzle(sam, prize_row("ÅS"))
    _ = worlds.secretly_either(
      sam,
      outsiders,
      () => sam.put("/puzzles/{id}", json.encode(prize_row("ÅS"))),
      () => sam.put("/puzzles/{id}", json.encode(prize_row("ÖL"))),
    )

    (first, second) = (add_issue(pia, "2027-03-01"), add_issue(pia, "2027-03-20"))
    expect pia.put("{first}/puzzles/{id}", `{"entry_days":14}`).status() == 200
    expect try_solution(pia, second, id).status() == 200
    expect try_release(pia, first).status() == 200

    for outsider in outsiders {
      _ = outsider.put(entry_path(id), form("ÅS", "Kryss", "Kryss", "Kryss"))
      _ = outsider.call_with_bytes("PUT", "/puzzles/{id}/images/field", png())
      _ = outsider.delete("/puzzles/{id}/images/field")
    }
  })
}

// A draw that's saved takes longer than one that's refused, and later ids have the time in them. So
// it has to be part of the secret step, which takes as long in both worlds.
fn enter_and_draw(reader: TestClient, editor: TestClient, puzzle: Str, entry: Str) -> Reply {
  entered = reader.put(entry_path(puzzle), entry)
  move_clock(24h * 14)
  _ = editor.post("/contests/{puzzle}/draw", `{"winners":1}`)
  entered
}

test "nothing that others can ask for depends on an entry, even one that has won" {
  set_time_limit(5m)
  two_worlds.run(with_server, worlds => {
    (pia, sam, ann) = (publisher(), member("sam", "setter"), member("ann", "subscriber"))
    outsiders = [member("bo", "subscriber"), sam]
    (first, second) = (add_issue(pia, "2027-03-01"), add_issue(pia, "2027-03-20"))
    id = add_puzzle(sam, prize_row("ÅS"))
    expect pia.put("{first}/puzzles/{id}", `{"entry_days":14}`).status() == 200
    expect try_solution(pia, second, id).status() == 200
    expect try_release(pia, first).status() == 200
    _ = worlds.secretly_either(
      ann,
      outsiders,
      () => enter_and_draw(ann, pia, id, form("ÅS")),
      () => enter_and_draw(ann, pia, id, form("ÖL", "Anna", "Orsa", "Box 2")),
    )

    for outsider in outsiders {
      _ = outsider.put("/puzzles/{id}", json.encode(prize_row("ÅS")))
      _ = outsider.call_with_bytes("PUT", "/puzzles/{id}/images/field", png())
      _ = outsider.delete("/puzzles/{id}/images/field")
    }
  })
}

type Which = Int where 0 <= it <= 2
type Days = Int where 1 <= it <= 3

type Move =
  | set_entry_days(Days)
  | postpone(issue: Which, days: Days)
  | move_solution(to: Which)
  | release(Which)
  | wait(Days)

// This judges only by what a subscriber is sent, and knows nothing of how dates are worked out.
test "whatever editors do, a solution comes out after the deadline that readers were given" (
  moves: [Move; 12],
) {
  set_time_limit(5m)
  with_server(() => {
    pia = publisher()
    issues = ["2027-03-01", "2027-03-03", "2027-03-05"].map(date => add_issue(pia, date))
    id = add_puzzle(pia, prize_boat())
    expect pia.put("{issues[0]}/puzzles/{id}", `{"entry_days":1}`).status() == 200
    expect try_solution(pia, issues[1], id).status() == 200

    for move in moves {
      match move {
        :set_entry_days(days) => _ = pia.put("{issues[0]}/puzzles/{id}", "\{\"entry_days\":{days}}")
        :postpone(which, days) => _ = try_postpone(pia, issues[which], "2027-03-0{days * 3}")
        :move_solution(to) => {
          for issue in issues { _ = pia.delete("{issue}/solutions/{id}") }
          _ = try_solution(pia, issues[to], id)
        }
        :release(which) => expect try_release(pia, issues[which]).status() is 200 | 409
        :wait(days) => move_clock(18h * days)
      }
    }

    // In the end an impatient editor releases whatever can be, two days running.
    for _ in 0..2 {
      for issue in issues { _ = try_release(pia, issue) }
      move_clock(24h)
    }

    for issue in issues {
      printed = pia.get(in_magazine(issue))
      if printed.status() == 200 and printed.int_at("solutions.size") > 0 {
        deadline = pia.get(in_magazine(issues[0])).text_at("puzzles.0.closes_at")
        expect printed.text_at("released_at") >= deadline
      }
    }
  })
}

test "setting the clock back takes back no solution, and lets none out early" {
  with_server(() => {
    pia = publisher()
    (first, second) = (add_issue(pia, "2027-03-05"), add_issue(pia, "2027-03-20"))
    expect try_solution(pia, second, add_to_issue(pia, first, prize_boat())).status() == 200
    overdue = add_issue(pia, "2027-03-01")
    plain = add_to_issue(pia, first, varied(boat(), 'L'))
    go_to("2027-03-05")
    expect try_release(pia, first).status() == 200
    go_to("2027-03-20")
    expect try_release(pia, second).status() == 200

    go_to("2027-03-02")
    expect pia.get(in_magazine(second)).text_at("solutions.0.prize_phrase") == "GRÖT ÄR"
    expect try_solution(pia, overdue, plain).text_at("error") == "not_later"
  })
}

test "whatever fails, an acknowledged release is kept, and a retried draft is saved once" {
  set_time_limit(5m)
  with_server(() => {
    pia = publisher()
    issue = add_issue(pia, "2027-03-01")
    _ = add_to_issue(pia, issue, prize_boat())
    draft = json.encode(boat())
    (released, _) = simulate(
      () => tasks.all(
        () => try_release(keyed(pia, "release"), issue),
        () => keyed(pia, "draft").post("/puzzles", draft),
      )
    )

    power_loss()
    start([])
    if released.end is :status(200) {
      expect pia.get(in_magazine(issue)).text_at("released_at") == released.text_at("released_at")
    }

    expect try_release(keyed(pia, "release"), issue).status() == 200
    expect keyed(pia, "draft").post("/puzzles", draft).status() == 201
    expect pia.get("/puzzles").int_at("puzzles.size") == 2
  })
}
