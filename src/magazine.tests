import server/scenarios { anonymous, Reply, TestClient }
import ./draft { Draft }
import ./samples { boat, prize_boat, prize_row }
import ./scenes {
  add_issue, add_to_issue, give_role, go_to, in_magazine, member, publisher, sign_up, signed_in,
  try_release, try_solution, with_server,
}

with scenarios

test "a subscriber gets a blank grid, and its solution in a later issue" {
  with_server(() => {
    (pia, bo) = (publisher(), member("bo", "subscriber"))
    (first, second) = (add_issue(pia, "2027-03-02"), add_issue(pia, "2027-03-17"))
    id = add_to_issue(pia, first, prize_boat())
    expect try_solution(pia, second, id).status() == 200
    expect bo.get(in_magazine(first)).status() == 404
    expect bo.get("/magazine").int_at("issues.size") == 0

    go_to("2027-03-02")
    expect try_release(pia, first).status() == 200
    blank = bo.get(in_magazine(first))
    expect blank.json_at("puzzles.0.grid") == `["**#.#","**...","#....","#..-."]`
    expect blank.json_at("puzzles.0.clues.2")
      == `{"at":{"row":1,"column":3},"arrow":"right_down","text":"Har köl"}`
    expect blank.json_at("puzzles.0.numbered_squares.4") == `{"number":5,"at":{"row":3,"column":3}}`
    expect blank.json_at("puzzles.0.prize_word_lengths") == "[4,2]"
    expect blank.text_at("puzzles.0.closes_at").starts_with("2027-03-16T09:00")
    expect blank.int_at("solutions.size") == 0

    // The contest's closing doesn't release anything by itself.
    go_to("2027-03-17")
    expect bo.get(in_magazine(second)).status() == 404
    expect try_release(pia, second).status() == 200
    solved = bo.get(in_magazine(second))
    expect solved.json_at("solutions.0.grid") == `["**#B#","**RÅG","#SÄTE","#ÖV-R"]`
    expect solved.text_at("solutions.0.prize_phrase") == "GRÖT ÄR"
    expect solved.text_at("solutions.0.issue_title") == "Kryss 2027-03-02"
    expect bo.get(in_magazine(first)).body == blank.body
    expect bo.get("/magazine").text_at("issues.0.title") == "Kryss 2027-03-17"
  })
}

test "the magazine is for those who subscribe now" {
  with_server(() => {
    pia = publisher()
    issue = add_issue(pia, "2027-03-01")
    _ = add_to_issue(pia, issue, prize_boat())
    expect try_release(pia, issue).status() == 200
    expect anonymous().get(in_magazine(issue)).status() == 401

    (id, bo) = (sign_up("bo"), signed_in("bo"))
    for (role, status) in [("subscriber", 200), ("visitor", 403)] {
      expect give_role(pia, id, role).status() == 200
      expect bo.get("/magazine").status() == status
        and bo.get(in_magazine(issue)).status() == status
    }
  })
}

// The issues on a page, by the paths that editors have them at.
fn issues_on(page: Reply) -> List<Text> {
  List.filled_by(page.int_at("issues.size"), i => "/issues/{page.text_at("issues.{i}.id")}")
}

// Expects a list to have two issues on its first page, and one on its last.
fn expect_pages(client: TestClient, route: Str, issues: [Text; 3]) {
  first = client.get("{route}?limit=2")
  expect issues_on(first) == issues[..2]
  last = client.get("{route}?limit=2&from={first.text_at("next")}")
  expect issues_on(last) == issues[2..] and not last.body.contains(`"next"`)
}

test "issues are listed a page at a time, by their release once they have one" {
  with_server(() => {
    pia = publisher()
    [a, b, c] = [
      add_issue(pia, "2027-02-26"),
      add_issue(pia, "2027-02-27"),
      add_issue(pia, "2027-02-28"),
    ]
    for issue in [a, b, c] { _ = add_to_issue(pia, issue, boat()) }
    expect_pages(pia, "/issues", [c, b, a])

    for issue in [c, a, b] {
      expect try_release(pia, issue).status() == 200
      scenarios.move_clock(1m)
    }

    for route in ["/issues", "/magazine"] {
      expect_pages(pia, route, [b, a, c])
      expect issues_on(pia.get("{route}?limit=200")) == [b, a, c]
      for limit in [0, 201] { expect pia.get("{route}?limit={limit}").status() == 400 }
    }
  })
}

// The claims stop before the reply is written as JSON.
test "solutions from several issues each have their own puzzle's grid, phrase and issue" {
  with_server(() => {
    (pia, bo) = (publisher(), member("bo", "subscriber"))
    last = add_issue(pia, "2027-03-20")
    cases = [("2027-03-01", "ÅS"), ("2027-03-02", "ÖS"), ("2027-03-03", "AS")]
    placed = cases.map(((date, answer)) => {
      issue = add_issue(pia, date)
      id = add_to_issue(pia, issue, Draft { ..prize_row(answer), title: "Den {date}" })
      expect try_solution(pia, last, id).status() == 200
      go_to(date)
      expect try_release(pia, issue).status() == 200
      (issue, id)
    })

    go_to("2027-03-20")
    expect try_release(pia, last).status() == 200
    printed = bo.get(in_magazine(last))
    expect printed.int_at("solutions.size") == cases.size
    for i, (date, answer) in cases {
      (issue, id) = placed[i]
      expect printed.text_at("solutions.{i}.puzzle") == id
      expect printed.text_at("solutions.{i}.title") == "Den {date}"
      expect "/issues/{printed.text_at("solutions.{i}.issue")}" == issue
      expect printed.text_at("solutions.{i}.issue_title") == "Kryss {date}"
      expect printed.json_at("solutions.{i}.grid") == "[\"#{answer}\"]"
      expect printed.text_at("solutions.{i}.prize_phrase") == answer
    }
  })
}
