import tasks
import time
import server/saved_state
import server/scenarios { TestClient }
import ./contest_scenes { contest_with_entries, entry_path, form }
import ./issue { Placement, Solution }
import ./roles { Role }
import ./samples { boat, plain_row, prize_boat, prize_row, readme_boat, varied }
import ./scenes {
  add_issue, add_to_issue, go_to, in_magazine, issue_after, member, prizes_warned_of, publisher,
  set_clock, try_postpone, try_release, try_release_allowing, try_solution, with_server,
}
import ./state { editors }

with scenarios

test "an issue is released when it's due and has something in it, and then never changes" {
  with_server(() => {
    pia = publisher()
    (issue, empty) = (add_issue(pia, "2027-03-08"), add_issue(pia, "2027-03-08"))
    id = add_to_issue(pia, issue, prize_boat())
    expect try_release(pia, issue).text_at("error") == "not_due"

    go_to("2027-03-08")
    expect try_release(pia, empty).text_at("error") == "empty"
    expect try_release(pia, issue).text_at("released_at").starts_with("2027-03-08T09:00")
    for refused in [
      try_release(pia, issue),
      pia.patch(issue, `{"title":"Nytt namn"}`),
      pia.put("{issue}/puzzles/{id}", `{"entry_days":1}`),
      pia.delete("{issue}/puzzles/{id}"),
      pia.delete(issue),
    ] {
      expect refused.text_at("error") == "released"
    }
  })
}

test "a late release takes no days from a contest" {
  with_server(() => {
    pia = publisher()
    issue = add_issue(pia, "2027-03-08")
    _ = add_to_issue(pia, issue, prize_boat())
    expect pia.get(issue).text_at("puzzles.0.closes_at") == "2027-03-22T09:00:00.000Z"

    go_to("2027-03-11")
    closes_at = try_release(pia, issue).text_at("puzzles.0.closes_at")
    expect closes_at.starts_with("2027-03-25T09:00")
    go_to("2027-03-20")
    expect pia.get(issue).text_at("puzzles.0.closes_at") == closes_at
  })
}

test "a solution waits for its puzzle to come out, and for a contest that began late" {
  with_server(() => {
    pia = publisher()
    (first, second) = (add_issue(pia, "2027-03-02"), add_issue(pia, "2027-03-16"))
    expect try_solution(pia, second, add_to_issue(pia, first, prize_boat())).status() == 200

    go_to("2027-03-16")
    expect try_release(pia, second).text_at("error") == "not_later"
    expect try_release(pia, first).status() == 200

    go_to("2027-03-29")
    expect try_release(pia, second).text_at("error") == "contest_open"
    expect pia.get(second).text_at("solutions.0.held.until").starts_with("2027-03-30T09:00")
    go_to("2027-03-30")
    scenarios.move_clock(1m)
    expect try_release(pia, second).status() == 200
  })
}

test "a solution with a right entry waits for its draw, whatever the release allows" {
  with_server(() => {
    contest = contest_with_entries()
    contest.close()
    _ = add_to_issue(contest.editor, contest.second, Draft { ..prize_row("ÅS"), title: "Ås" })
    for body in ["", `{"allow":["ÅS"]}`, `{"allow":"ÅS"}`] {
      refused = contest.editor.post("{contest.second}/release", body)
      expect refused.status() == 409 and refused.text_at("error") == "not_drawn"
      expect refused.text_at("message").contains(contest.id)
    }

    expect contest.draw(1).status() == 200
    expect try_release(contest.editor, contest.second).text_at("error") == "prize_in_print"
    expect try_release_allowing(contest.editor, contest.second, ["ÅS"]).status() == 200
  })
}

test "a release names just the contests that still need a draw" {
  with_server(() => {
    (pia, ann) = (publisher(), member("ann", "subscriber"))
    (a, b) = (add_issue(pia, "2027-03-01"), add_issue(pia, "2027-03-16"))
    ids = ["ÅS", "ÖL", "EK"].map(phrase => add_to_issue(pia, a, prize_row(phrase)))
    expect try_release(pia, a).status() == 200
    for i, phrase in ["ås", "öl", "en"] {
      expect ann.put(entry_path(ids[i]), form(phrase, "Ann", "Mora")).status() == 200
      expect try_solution(pia, b, ids[i]).status() == 200
    }

    go_to("2027-03-16")
    for i, named in ["{ids[0]}, {ids[1]}", ids[1]] {
      refused = try_release(pia, b)
      expect refused.text_at("error") == "not_drawn"
      expect refused.text_at("message") == "Draw these puzzles' winners first: {named}."
      expect pia.post("/contests/{ids[i]}/draw", `{"winners":1}`).status() == 200
    }

    expect try_release(pia, b).status() == 200
  })
}

test "a solution can be planned with no draw, and any held solution is refused before it" {
  with_server(() => {
    contest = contest_with_entries()
    pia = contest.editor
    expect pia.delete("{contest.second}/solutions/{contest.id}").status() == 200
    expect try_solution(pia, contest.second, contest.id).status() == 200

    overdue = add_issue(pia, "2027-03-02")
    expect try_solution(pia, contest.second, add_to_issue(pia, overdue, varied(boat(), 'L')))
        .status()
      == 200
    contest.close()
    expect try_release(pia, contest.second).text_at("error") == "not_later"
  })
}

test "a release's other refusals come first, whatever its body is" {
  body = each("", `{"allow":["SÖT"]}`, `{"allow":"SÖT"}`)
  with_server(() => {
    pia = publisher()
    (a, b) = (add_issue(pia, "2027-03-02"), add_issue(pia, "2027-03-16"))
    expect pia.post("{add_issue(pia, "2027-03-01")}/release", body).text_at("error") == "empty"
    contest = add_to_issue(pia, a, Draft { ..readme_boat(), title: "Söt" })
    expect try_solution(pia, b, contest).status() == 200
    expect try_postpone(pia, a, "2027-03-05").status() == 200
    expect pia.post("{a}/release", body).text_at("error") == "not_due"

    go_to("2027-03-05")
    expect pia.post("{a}/release", `{"allow":"SÖT"}`).status() == 400
    expect try_release_allowing(pia, a, ["SÖT"]).status() == 200
    expect pia.post("{a}/release", body).text_at("error") == "released"
    go_to("2027-03-16")
    expect pia.post("{b}/release", body).text_at("error") == "contest_open"
  })
}

test "a release's body has no field but allow, which may list a phrase that isn't printed" {
  with_server(() => {
    pia = publisher()
    issue = add_issue(pia, "2027-03-01")
    _ = add_to_issue(pia, issue, boat())
    expect pia.post("{issue}/release", `{"allow":[],"force":true}`).status() == 400
    expect pia.get(in_magazine(issue)).status() == 404
    expect try_release_allowing(pia, issue, ["SÖT"]).status() == 200
  })
}

// Releases the contest for SÖT, and returns an issue that's due and has a clue with this text.
fn issue_during_contest(editor: TestClient, text: Str) -> Text {
  issue_after(editor, [readme_boat()], [text])
}

test "an open contest's prize phrase is released only if the editor allows it, exactly" {
  with_server(() => {
    (pia, bo) = (publisher(), member("bo", "subscriber"))
    issue = issue_during_contest(pia, "Söt")
    since = scenarios.checkpoint()
    for refused in [
      try_release(pia, issue),
      pia.post("{issue}/release", `{}`),
      try_release_allowing(pia, issue, []),
      try_release_allowing(pia, issue, ["SOT"]),
      try_release_allowing(pia, issue, ["söt", "SO\u{308}T", "SÖT ", "SÖTA", ""]),
    ] {
      expect refused.status() == 409 and refused.text_at("error") == "prize_in_print"
      expect refused.text_at("message").contains("SÖT")
    }

    expect bo.get(in_magazine(issue)).status() == 404
    expect try_release_allowing(pia, issue, ["SÖT", "ÖL"]).status() == 200
    expect bo.get(in_magazine(issue)).status() == 200
    expect not since.was_logged("SÖT")
  })
}

test "a prize phrase needs no allowing once its entries have closed" {
  with_server(() => {
    pia = publisher()
    issue = issue_during_contest(pia, "Söt")
    scenarios.move_clock(24h * 14 - 1m)
    expect try_release(pia, issue).text_at("error") == "prize_in_print"
    scenarios.move_clock(1m)
    expect try_release(pia, issue).status() == 200
  })
}

test "a contest stays open if the clock is set back to before its release" {
  with_server(() => {
    pia = publisher()
    scenarios.move_clock(2h)
    issue = issue_during_contest(pia, "Söt")
    released_at =
      time.parse(pia.get("/magazine").text_at("issues.0.released_at")) else panic("that's a time")
    for step in [5s, 1h] {
      set_clock(released_at - step)
      expect prizes_warned_of(pia, issue) == ["SÖT"]
      expect try_release(pia, issue).text_at("error") == "prize_in_print"
    }

    set_clock(released_at + 24h * 14)
    expect try_release(pia, issue).status() == 200
  })
}

test "every phrase has to be allowed in one request, and a refusal names those that weren't" {
  with_server(() => {
    pia = publisher()
    issue = issue_during_contest(pia, "Gröt är söt")
    _ = add_to_issue(pia, issue, varied(prize_boat(), 'L'))
    cases: List<(List<Text>, Text)> = [
      ([], "SÖT, GRÖTÄR"),
      (["SÖT", "GRÖT ÄR"], "GRÖTÄR"),
      (["GRÖTÄR"], "SÖT"),
    ]
    for (allow, named) in cases {
      expect try_release_allowing(pia, issue, allow).text_at("message")
        == "The issue prints prize phrases that weren't allowed: {named}."
    }

    expect try_release_allowing(pia, issue, prizes_warned_of(pia, issue)).status() == 200
  })
}

test "of a release and a title that gives a prize away, sent at once, just one succeeds" {
  with_server(() => {
    pia = publisher()
    issue = issue_during_contest(pia, "Snäll")
    (released, renamed) = simulate(
      only: [],
      () => tasks.all(() => try_release(pia, issue), () => pia.patch(issue, `{"title":"Söt"}`)),
    )

    if released.status() == 200 {
      expect renamed.text_at("error") == "released"
    } else {
      expect released.text_at("error") == "prize_in_print" and renamed.status() == 200
    }
  })
}

type Day = Int where 0 <= it <= 2

// What can differ between a release's first search and its change. The contest is open on day 1.
data Circumstances {
  title_says_it: Bool,
  clue_says_it: Bool,
  has_clue: Bool,
  has_contest: Bool,
  is_phrase_other: Bool,
  is_drawn: Bool,
  town_says_it: Bool,
  day: Day,
}

fn Circumstances.search(self, earlier: PrizeSearch?) -> PrizeSearch {
  var state = State {}
  state.puzzles.put(
    "p",
    Private("sam", if @is_phrase_other { prize_boat() } else { readme_boat() }),
  )
  state.puzzles.put(
    "q",
    Private("sam", plain_row("rar", text: if @clue_says_it { "Söt" } else { "Snäll" })),
  )

  var first = Issue { title: "Kryss", planned_at: Moment.epoch() + 24h }
  var second = Issue {
    title: if @title_says_it { "Söt" } else { "Kryss" },
    planned_at: Moment.epoch(),
  }

  if @has_contest { first.puzzles.push(Placement { puzzle: "p", entry_days: 1 }) }
  if @has_clue {
    second.puzzles.push(Placement { puzzle: "q", entry_days: none })
  }

  state.puzzles.put("solved", Private("sam", prize_row("ÅS")))
  state.issues.put("0", Issue { title: "Kryss", planned_at: Moment.epoch() })
  second.solutions.push(Solution { issue: "0", puzzle: "solved" })
  if @is_drawn {
    winner = Winner { reader: "ann", name: "Ann", town: if @town_says_it { "Söt" } else { "Mora" } }
    state.winners.put("solved", Private(editors, [winner]))
  }

  state.issues.put("1", first)
  state.issues.put("2", second)

  now = Moment.epoch() + 24h * @day
  editor = access.writer_for(saved_state.fake_tx("eva", now, Role.editor.rank))
  search_for_prizes(state, editor, "2", second, now, earlier)
}

test "an earlier search makes no difference to what a release finds" (before: Circumstances) {
  var after = before
  match each(0..9) {
    0 => after.title_says_it = not before.title_says_it
    1 => after.clue_says_it = not before.clue_says_it
    2 => after.has_clue = not before.has_clue
    3 => after.has_contest = not before.has_contest
    4 => after.is_phrase_other = not before.is_phrase_other
    5 => after.day = (before.day + 1) % 3
    6 => after.is_drawn = not before.is_drawn
    7 => after.town_says_it = not before.town_says_it
    else => {}
  }

  expect after.search(before.search(none)).words == after.search(none).words
}
