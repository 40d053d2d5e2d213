import tasks
import server/scenarios
import ./draft { Draft }
import ./samples { boat, prize_boat, varied }
import ./scenes {
  add_issue, add_puzzle, add_to_issue, go_to, in_magazine, try_postpone, try_release, try_solution,
  member, publisher, with_server,
}

with scenarios

fn titles(reply: scenarios.Reply) -> Text {
  List.filled_by(reply.int_at("puzzles.size"), i => reply.text_at("puzzles.{i}.title")).join(" ")
}

test "issues are listed latest first, and can be renamed and deleted" {
  with_server(() => {
    pia = publisher()
    (april, march) = (add_issue(pia, "2027-04-05"), add_issue(pia, "2027-03-08"))
    expect pia.patch(march, `{"title":"Vårnumret"}`).status() == 200
    expect pia.get("/issues").text_at("issues.1.title") == "Vårnumret"
    expect pia.delete(april).status() == 204 and pia.get(april).status() == 404
    expect pia.post("/issues", `{"title":"Sent","planned_at":"9999-12-31T00:00:00Z"}`).status()
      == 400
  })
}

test "an issue is planned for the years 2000 to 2999, as UTC counts them" {
  with_server(() => {
    pia = publisher()
    for (planned_at, status) in [
      ("2000-01-01T00:00:00Z", 201),
      ("2999-12-31T23:59:59Z", 201),
      ("2000-01-01T00:30:00+01:00", 400),
      ("3000-01-01T00:00:00Z", 400),
    ] {
      body = json.object().put("title", "Kryss").put("planned_at", planned_at).finish()
      expect pia.post("/issues", body).status() == status
    }
  })
}

test "an editor puts puzzles in order" {
  with_server(() => {
    pia = publisher()
    issue = add_issue(pia, "2027-03-08")
    a = add_to_issue(pia, issue, Draft { ..boat(), title: "A" })
    b = add_to_issue(pia, issue, Draft { ..boat(), title: "B" })
    c = add_puzzle(pia, Draft { ..boat(), title: "C" })
    expect titles(pia.put("{issue}/puzzles/{c}", `{"position":1}`)) == "C A B"
    expect titles(pia.put("{issue}/puzzles/{a}", `{}`)) == "C A B"
    expect titles(pia.put("{issue}/puzzles/{c}", `{"position":3}`)) == "A B C"
    expect pia.put("{issue}/puzzles/{c}", `{"position":4}`).text_at("error") == "position"
    expect pia.put("{issue}/puzzles/{c}", `{"position":0}`).text_at("error") == "position"
    expect titles(pia.delete("{issue}/puzzles/{b}")) == "A C"
    expect pia.delete("{issue}/puzzles/{b}").status() == 404
  })
}

test "only a sound puzzle goes in an issue, with a contest if it has a prize" {
  with_server(() => {
    pia = publisher()
    issue = add_issue(pia, "2027-03-08")
    faulty = add_puzzle(pia, Draft { ..boat(), rows: 5 })
    expect pia.put("{issue}/puzzles/{faulty}", `{}`).text_at("error") == "unsound"

    (plain, prize) = (add_puzzle(pia, boat()), add_puzzle(pia, prize_boat()))
    expect pia.put("{issue}/puzzles/{plain}", `{"entry_days":7}`).text_at("error") == "entry_days"
    expect pia.put("{issue}/puzzles/{prize}", `{}`).text_at("error") == "entry_days"
    expect pia.put("{issue}/puzzles/{prize}", `{"entry_days":7}`).int_at("puzzles.0.entry_days")
      == 7
  })
}

test "a contest has 1 to 365 days, even in a leap year" {
  with_server(() => {
    pia = publisher()
    created = pia.post("/issues", `{"title":"Kryss","planned_at":"2032-01-01T06:00:00Z"}`)
    issue = "/issues/{created.text_at("id")}"
    placed = "{issue}/puzzles/{add_puzzle(pia, prize_boat())}"
    expect pia.put(placed, `{"entry_days":365}`).text_at("puzzles.0.closes_at")
      == "2032-12-31T06:00:00.000Z"

    for body in [`{"entry_days":0}`, `{"entry_days":366}`] {
      expect pia.put(placed, body).status() == 400
    }

    expect pia.get(issue).int_at("puzzles.0.entry_days") == 365
  })
}

test "a puzzle can't change until it's taken out of its issue" {
  with_server(() => {
    (pia, sam) = (publisher(), member("sam", "setter"))
    (issue, id) = (add_issue(pia, "2027-03-08"), add_puzzle(sam, boat()))
    expect sam.put("{issue}/puzzles/{id}", `{}`).status() == 403
    expect pia.put("{issue}/puzzles/{id}", `{}`).status() == 200
    expect "/issues/{sam.get("/puzzles").text_at("puzzles.0.issue")}" == issue
    expect sam.put("/puzzles/{id}", json.encode(prize_boat())).text_at("error") == "placed"
    expect sam.delete("/puzzles/{id}").text_at("error") == "placed"

    expect pia.delete(issue).status() == 204
    expect sam.put("/puzzles/{id}", json.encode(prize_boat())).status() == 200
  })
}

test "when two editors place a puzzle while its setter spoils it, just one of them succeeds" {
  with_server(() => {
    pia = publisher()
    issues = [add_issue(pia, "2027-03-08"), add_issue(pia, "2027-03-15")]
    id = add_puzzle(pia, boat())
    statuses = simulate(only: [], () => tasks.map_index(3, i => {
      if i < 2 { return pia.put("{issues[i]}/puzzles/{id}", `{}`).status() }
      pia.put("/puzzles/{id}", json.encode(Draft { ..boat(), rows: 5 })).status()
    }))

    expect statuses.sorted() == [200, 409, 409]
  })
}

test "a solution goes in one later issue, on or after the close of its contest" {
  with_server(() => {
    pia = publisher()
    (earlier, first) = (add_issue(pia, "2027-03-02"), add_issue(pia, "2027-03-08"))
    (second, third) = (add_issue(pia, "2027-03-21"), add_issue(pia, "2027-03-22"))
    plain = add_to_issue(pia, first, boat())
    prize = add_to_issue(pia, first, varied(prize_boat(), 'L'))
    expect try_solution(pia, second, "nothing").status() == 404
    expect try_solution(pia, second, add_puzzle(pia, boat())).text_at("error") == "not_placed"
    expect try_solution(pia, earlier, plain).text_at("error") == "not_later"
    expect try_solution(pia, first, plain).text_at("error") == "not_later"
    expect try_solution(pia, second, prize).text_at("error") == "contest_open"

    for _ in 0..2 {
      expect try_solution(pia, second, plain).int_at("solutions.size") == 1
    }

    expect try_solution(pia, third, plain).text_at("error") == "already_placed"
    expect try_solution(pia, third, prize).status() == 200

    expect pia.delete(first).text_at("error") == "solution_planned"
    expect pia.delete("{first}/puzzles/{plain}").text_at("error") == "solution_planned"
    expect pia.delete("{second}/solutions/{plain}").int_at("solutions.size") == 0
    expect pia.delete("{first}/puzzles/{plain}").status() == 200
  })
}

// Says how a reply found each solution that refers to its issue, by the puzzle's id.
fn verdicts(reply: scenarios.Reply) -> Map<Text, Text> {
  checked = json.decode<Plan>(reply.body).solutions_elsewhere
  by_puzzle: Map<Text, Text> =
    Map.of(checked, solution => (solution.puzzle, solution.held?.code else "free"))
  expect by_puzzle.size == checked.size
  by_puzzle
}

test "postponing an issue rechecks every solution that refers to it" {
  with_server(() => {
    pia = publisher()
    (first, other) = (add_issue(pia, "2027-03-02"), add_issue(pia, "2027-03-02"))
    (second, third) = (add_issue(pia, "2027-03-16"), add_issue(pia, "2027-03-23"))
    (plain, unrelated) = (add_to_issue(pia, first, boat()), add_to_issue(pia, other, boat()))
    early = add_to_issue(pia, first, varied(prize_boat(), 'L'))
    late = add_to_issue(pia, first, varied(prize_boat(), 'V'))
    expect pia.get("/issues").contains(`"unplanned_solutions":3`)
    for puzzle in [plain, early, unrelated] {
      expect try_solution(pia, second, puzzle).status() == 200
    }

    expect try_solution(pia, third, late).status() == 200

    expect try_postpone(pia, first, "2027-03-01").text_at("error") == "not_postponed"
    expect verdicts(try_postpone(pia, first, "2027-03-09"))
      == Map.of_pairs([(plain, "free"), (early, "contest_open"), (late, "free")])
    expect pia.get("/issues").int_at("issues.1.held_solutions") == 1
    expect verdicts(try_postpone(pia, first, "2027-03-16"))
      == Map.of_pairs([(plain, "not_later"), (early, "not_later"), (late, "contest_open")])

    // Postponing the solutions' own issue frees them again.
    expect try_postpone(pia, second, "2027-03-30").status() == 200
    expect verdicts(pia.get(first))
      == Map.of_pairs([(plain, "free"), (early, "free"), (late, "contest_open")])
  })
}

test "a solution that a postponement holds stops its issue until it's taken out" {
  with_server(() => {
    pia = publisher()
    (first, second) = (add_issue(pia, "2027-03-02"), add_issue(pia, "2027-03-16"))
    prize = add_to_issue(pia, first, prize_boat())
    _ = add_to_issue(pia, second, varied(boat(), 'L'))
    expect try_solution(pia, second, prize).status() == 200
    expect try_postpone(pia, first, "2027-03-09").status() == 200
    go_to("2027-03-09")
    expect try_release(pia, first).status() == 200
    expect try_postpone(pia, first, "2027-03-10").text_at("error") == "released"

    go_to("2027-03-17")
    expect try_release(pia, second).text_at("error") == "contest_open"
    expect pia.delete("{second}/solutions/{prize}").status() == 200
    expect try_release(pia, second).status() == 200
  })
}

test "a solution that's planned while its puzzle is postponed is refused, or else rechecked" {
  with_server(() => {
    pia = publisher()
    (first, second) = (add_issue(pia, "2027-03-02"), add_issue(pia, "2027-03-16"))
    prize = add_to_issue(pia, first, prize_boat())
    (planned, postponed) = simulate(
      only: [],
      () => tasks.all(
        () => try_solution(pia, second, prize),
        () => try_postpone(pia, first, "2027-03-09"),
      ),
    )

    if planned.status() == 200 {
      expect verdicts(postponed) == Map.of_pairs([(prize, "contest_open")])
    } else {
      expect planned.text_at("error") == "contest_open" and verdicts(postponed).is_empty()
    }
  })
}

test "an issue that's released and postponed at once gets just one of those, and its solution waits" {
  with_server(() => {
    pia = publisher()
    (first, second) = (add_issue(pia, "2027-03-02"), add_issue(pia, "2027-03-16"))
    prize = add_to_issue(pia, first, prize_boat())
    expect try_solution(pia, second, prize).status() == 200
    go_to("2027-03-17")
    replies = simulate(only: [], () => tasks.map_index(3, i => match i {
      0 => try_release(pia, first)
      1 => try_postpone(pia, first, "2027-03-20")
      else => try_release(pia, second)
    }))

    if replies[0].status() == 200 {
      expect replies[1].text_at("error") == "released"
    } else {
      expect replies[0].text_at("error") == "not_due"
      expect verdicts(replies[1]) == Map.of_pairs([(prize, "not_later")])
    }

    expect replies[2].status() == 409 and pia.get(in_magazine(second)).status() == 404
  })
}

test "a puzzle whose clue is only a zero-width space can't go in an issue" {
  with_server(() => {
    pia = publisher()
    var draft = boat()
    draft.clues[3].text = "\u{200B}"
    id = add_puzzle(pia, draft)
    expect pia.get("/puzzles/{id}").json_at("is_sound") == "false"
    expect pia.put("{add_issue(pia, "2027-03-08")}/puzzles/{id}", `{}`).text_at("error")
      == "unsound"
  })
}

test "an issue's title has something to read" {
  with_server(() => {
    pia = publisher()
    issue = add_issue(pia, "2027-03-08")
    for title in ["", " ", "\u{200B}", "\u{AD} \u{FEFF}", "\u{1}"] {
      new = json.object().put("title", title).put("planned_at", "2027-03-08T09:00:00Z").finish()
      renamed = json.object().put("title", title).finish()
      for refused in [pia.post("/issues", new), pia.patch(issue, renamed)] {
        expect refused.status() == 400 and refused.text_at("field") == "title"
      }
    }
  })
}
