import tasks
import server/saved_state
import server/scenarios { Reply, power_loss, start }
import ./contest_scenes {
  contest_with_entries, entry_path, puzzles_with_no_contest, RunningContest,
}
import ./roles { Role }
import ./samples { prize_row, readme_boat }
import ./scenes {
  add_issue, add_to_issue, change_role, in_magazine, member, publisher, set_clock, signed_in,
  try_release, with_server,
}

with scenarios

test "editors get a contest's counts, which go by each reader's last entry" {
  with_server(() => {
    contest = contest_with_entries()
    for _ in 0..2 {
      expect contest.report().body
        == json.encode(Report { closes_at: contest.closes_at, entries: 4, right: 2, winners: [] })
      power_loss()
      start([])
    }

    for name in ["ann", "sam"] {
      expect signed_in(name).get("/contests/{contest.id}").status() == 403
      expect signed_in(name).post("/contests/{contest.id}/draw", `{"winners":1}`).status() == 403
      expect signed_in(name).patch("/contests/{contest.id}/winners/first", `{}`).status() == 403
    }
  })
}

test "only a released prize puzzle has a contest" {
  with_server(() => {
    pia = publisher()
    for id in puzzles_with_no_contest(pia) {
      expect pia.get("/contests/{id}").status() == 404
      expect pia.post("/contests/{id}/draw", `{"winners":0}`).status() == 404
      expect pia.patch("/contests/{id}/winners/1", `{}`).status() == 404
    }
  })
}

test "a closed contest is drawn once, among its right entries, whatever their readers' roles are now" {
  with_server(() => {
    contest = contest_with_entries()
    change_role("bo", "visitor")
    set_clock(contest.closes_at - 1m)
    expect contest.draw(3).text_at("error") == "contest_open"
    contest.close()
    for count in [0, 101] { expect contest.draw(count).status() == 400 }

    drawn = contest.draw(3)
    winners = json.decode_strict<Report>(drawn.body).winners
    expect drawn.status() == 200 and winners.map(winner => winner.place) == [1, 2]
    expect winners.map(winner => "{winner.name} {winner.town} {winner.contact else ""}").sorted()
      == ["ann Mora ann@example.com", "bo Mora bo@example.com"]

    power_loss()
    start([])
    expect contest.draw(1).text_at("error") == "already_drawn"
    set_clock(contest.closes_at - 24h)
    expect contest.enter(signed_in("ann"), "söl").text_at("error") == "contest_closed"
    expect contest.report().body == drawn.body
  })
}

test "a contest that nobody got right has no draw, and its solution needs none" {
  with_server(() => {
    contest = RunningContest()
    _ = contest.entrant("cia", "sot")
    expect contest.draw(1).text_at("error") == "contest_open"
    contest.close()
    refused = contest.draw(1)
    expect refused.status() == 409 and refused.text_at("error") == "no_right_entries"
    expect try_release(contest.editor, contest.second).status() == 200
    expect not signed_in("cia")
      .get(in_magazine(contest.second))
      .json_at("solutions.0")
      .contains("winners")
  })
}

test "a solution prints its winners in order, with no contact, and its puzzle's issue stays as it was" {
  with_server(() => {
    (contest, cia) = (RunningContest(), member("cia", "subscriber"))
    blank = cia.get(in_magazine(contest.first))
    for name in ["ann", "bo"] { _ = contest.entrant(name, "söt") }

    contest.close()
    drawn = contest.draw(3)
    expect try_release(contest.editor, contest.second).status() == 200

    printed = cia.get(in_magazine(contest.second))
    expect printed.int_at("solutions.0.winners.size") == 2
    for i in 0..2 {
      name = drawn.text_at("winners.{i}.name")
      expect printed.json_at("solutions.0.winners.{i}")
        == json.object().put("place", i + 1).put("name", name).put("town", "Mora").finish()
    }

    expect cia.get(in_magazine(contest.first)).body == blank.body
  })
}

// Ann, of Mora, has won. Another contest is still open, and its phrase is MORA.
fn contest_won_by_ann() -> RunningContest {
  contest = RunningContest()
  _ = contest.entrant("ann", "söt")
  contest.close()
  expect contest.correct("1", `{"town":"Orsa"}`).status() == 404
  expect contest.draw(1).status() == 200

  issue = add_issue(contest.editor, "2027-03-01")
  _ = add_to_issue(contest.editor, issue, prize_row("mora"))
  expect try_release(contest.editor, issue).status() == 200
  contest
}

test "a winner's town that gives a prize away can be changed, until the solution is released" {
  with_server(() => {
    (contest, ann) = (contest_won_by_ann(), signed_in("ann"))
    warnings = contest.editor.get("{contest.second}/warnings")
    expect warnings.text_at("prize_giveaways.0.words") == "MORA"
    expect warnings.text_at("prize_giveaways.0.printed_in.0.puzzle") == contest.id
    expect try_release(contest.editor, contest.second).text_at("error") == "prize_in_print"

    changed = contest.correct("1", `{"town":"Dalarna"}`)
    expect changed.status() == 200 and changed.body == contest.report().body
    expect try_release(contest.editor, contest.second).status() == 200
    refused = contest.correct("1", `{"name":"Anna"}`)
    expect refused.status() == 409 and refused.text_at("error") == "released"
    expect ann.get(in_magazine(contest.second)).json_at("solutions.0.winners")
      == `[{"place":1,"name":"ann","town":"Dalarna"}]`
    expect ann.get(entry_path(contest.id)).text_at("town") == "Mora"
  })
}

test "a change needs a winner's place, and a name or a town that can be printed" {
  with_server(() => {
    contest = contest_won_by_ann()
    for place in ["2", "0", "-1", "first", "-9223372036854775808"] {
      expect contest.correct(place, `{"town":"Orsa"}`).status() == 404
    }

    for body in [
      "",
      `{}`,
      `{"name":" "}`,
      `{"name":"Anna","town":null}`,
      `{"name":"Anna","contact":"Box 2"}`,
      json.object().put("town", "a".repeat(201)).finish(),
    ] {
      expect contest.correct("1", body).status() == 400
    }
  })
}

test "a change leaves the other winners alone" {
  with_server(() => {
    contest = contest_with_entries()
    contest.close()
    var expected = json.decode<Report>(contest.draw(2).body)
    expected.winners[1] = PlacedWinner { ..expected.winners[1], name: "Anna", town: "Orsa" }
    expect contest.correct("2", `{"name":"Anna","town":"Orsa"}`).body == json.encode(expected)
  })
}

test "of a release and a change of name that gives a prize away, sent at once, just one succeeds" {
  with_server(() => {
    contest = contest_won_by_ann()
    expect contest.correct("1", `{"town":"Dalarna"}`).status() == 200
    (released, changed) = simulate(
      only: [],
      () => tasks.all(
        () => try_release(contest.editor, contest.second),
        () => contest.correct("1", `{"name":"Mora-Nisse"}`),
      ),
    )

    if released.status() == 200 {
      expect changed.text_at("error") == "released"
    } else {
      expect released.text_at("error") == "prize_in_print" and changed.status() == 200
    }
  })
}

test "of two editors who draw at once, just one succeeds" {
  with_server(() => {
    contest = contest_with_entries()
    evas = RunningContest { ..contest, editor: member("eva", "editor") }
    contest.close()
    (one, other) = simulate(only: [], () => tasks.all(() => contest.draw(1), () => evas.draw(2)))
    (drawn, refused) = if one.status() == 200 { (one, other) } else { (other, one) }
    expect drawn.body == contest.report().body and refused.text_at("error") == "already_drawn"
  })
}

test "an entry that races the deadline and the draw either counts or is refused" {
  with_server(() => {
    (contest, ann) = (contest_with_entries(), signed_in("ann"))
    set_clock(contest.closes_at - 1s)
    (spoiled, drawn) = simulate(
      only: [],
      () => tasks.all(
        () => contest.enter(ann.with_slow_body(each(900ms, 1s, 2s)), "söl"),
        () => {
          scenarios.wait(1s)
          contest.draw(3)
        },
      ),
    )

    if spoiled.status() != 200 { expect spoiled.text_at("error") == "contest_closed" }
    expect drawn.status() == 200 and drawn.contains("ann@") == (spoiled.status() != 200)
  })
}

test "whatever fails, winners that an editor was told of are kept" {
  set_time_limit(5m)
  with_server(() => {
    contest = contest_with_entries()
    contest.close()
    drawn = simulate(() => contest.draw(1))
    power_loss()
    start([])
    if drawn.end is :status(200) { expect contest.report().body == drawn.body }
  })
}

test "over 300 contests, each right reader wins about as often, however many times they entered" {
  var state = State {}, wins = Map<Text, Int>()
  editor = access.writer_for(saved_state.fake_tx("eva", Moment.epoch(), Role.editor.rank))
  for number in 0..300 {
    puzzle = "{number}"
    state.puzzles.put(puzzle, Private("sam", readme_boat()))
    for name in List.filled(10, "ann") + ["bo", "cia", "dan"] {
      phrase = if name == "dan" { "SÖL" } else { "SÖT" }
      entry = Entry { phrase, name, town: "Mora", contact: "Box 1", entered_at: Moment.epoch() }
      state.entries.put((puzzle, name), Private(name, entry))
    }

    for winner in pick_winners(state, editor, puzzle, 1) { wins.increment(winner.reader) }
  }

  expect wins.keys().sorted() == ["ann", "bo", "cia"] and wins.values().sum() == 300
  expect wins.all((_, times) => 60 <= times <= 140)
}

const readers: List<Text> = ["ann", "bo", "cia"]
type WhichReader = Int where 0 <= it <= 2
type Few = Int where 1 <= it <= 3

type Step =
  | enter(WhichReader, is_right: Bool)
  | withdraw(WhichReader)
  | move_clock(is_late: Bool)
  | draw(Few)
  | correct(place: Few)
  | release
  | restart

// A plain model of one contest. `sent` has whether each reader's last entry was right.
data Model {
  sent: Map<Text, Bool> = Map(),
  winners: List<PlacedWinner> = [],
  is_late: Bool = false,
  is_released: Bool = false,
}

fn Model.right(self) -> Int { @sent.count((_, is_right) => is_right) }

// Expects the first refusal that applies, or else success. Returns whether it succeeded.
fn is_accepted(reply: Reply, refusals: [(Bool, Str)]) -> Bool {
  if refusals.first_where(refusal => refusal.0) is some((_, code)) {
    expect reply.text_at("error") == code
    return false
  }

  expect reply.status() == 200
  true
}

fn Model.take_step(edit self, contest: RunningContest, step: Step) {
  is_drawn = not @winners.is_empty()
  match step {
    :enter(which, is_right) => {
      reply = contest.enter(signed_in(readers[which]), if is_right { "söt" } else { "sot" })
      if is_accepted(reply, [(@is_late or is_drawn or @is_released, "contest_closed")]) {
        @sent[readers[which]] = is_right
      }
    }
    :withdraw(which) => {
      name = readers[which]
      had_entry = @sent.swap_remove(name) is not none
      expect contest.withdraw(signed_in(name)).status() == if had_entry { 204 } else { 404 }
      if edit @winners.first_where(it => it.name == name) is some(winner) { winner.contact = none }
    }
    :move_clock(is_late) => {
      set_clock(if is_late { contest.closes_at } else { contest.closes_at - 1h })
      @is_late = is_late
    }
    :draw(count) => {
      reply = contest.draw(count)
      if is_accepted(reply, [
        (not @is_late, "contest_open"),
        (is_drawn, "already_drawn"),
        (@right() == 0, "no_right_entries"),
      ]) {
        @winners = json.decode<Report>(reply.body).winners
        names = @winners.map(winner => copy winner.name)
        expect names.size == min(count, @right()) and Set.of(names).size == names.size
        expect names.all(name => @sent.get(name) == true)
      }
    }
    :correct(place) => {
      reply = contest.correct("{place}", `{"town":"Orsa"}`)
      if is_accepted(reply, [(place > @winners.size, "not_found"), (@is_released, "released")]) {
        @winners[place - 1].town = "Orsa"
      }
    }
    :release => {
      reply = try_release(contest.editor, contest.second)
      if is_accepted(reply, [
        (@is_released, "released"),
        (not @is_late, "not_due"),
        (@right() > 0 and not is_drawn, "not_drawn"),
      ]) {
        @is_released = true
      }
    }
    :restart => {
      power_loss()
      start([])
    }
  }
}

test "a contest follows a plain model, even if the clock goes back" (
  early: [Bool?; 3],
  steps: [Step; 14],
) {
  set_time_limit(5m)
  with_server(() => {
    contest = RunningContest()
    var model = Model {}
    for which in 0..3 {
      _ = member(readers[which], "subscriber")
      if early[which] is some(is_right) { model.take_step(contest, :enter(which, is_right)) }
    }

    model.take_step(contest, :move_clock(true))
    for step in steps {
      model.take_step(contest, step)
      expect json.decode<Report>(contest.report().body) == Report {
        closes_at: contest.closes_at,
        entries: model.sent.size,
        right: model.right(),
        winners: model.winners,
      }
    }
  })
}
