import tasks
import server/scenarios
import ./draft { Draft }
import ./samples { boat, prize_boat }
import ./scenes { add_issue, add_puzzle, add_to_issue, member, publisher, with_server }

with scenarios

fn titles(reply: scenarios.Reply) -> Text {
  List.filled_by(reply.int_at("puzzles.size"), i => reply.text_at("puzzles.{i}.title")).join(" ")
}

test "issues are listed latest first, and can be renamed and deleted" {
  with_server(() => {
    eva = publisher()
    (april, march) = (add_issue(eva, "2027-04-05"), add_issue(eva, "2027-03-08"))
    expect eva.patch(march, `{"title":"Vårnumret"}`).status() == 200
    expect eva.get("/issues").text_at("issues.1.title") == "Vårnumret"
    expect eva.delete(april).status() == 204 and eva.get(april).status() == 404
    expect eva.post("/issues", `{"title":"Sent","planned_at":"9999-12-31T00:00:00Z"}`).status()
      == 400
  })
}

test "an editor puts puzzles in order" {
  with_server(() => {
    eva = publisher()
    issue = add_issue(eva, "2027-03-08")
    a = add_to_issue(eva, issue, Draft { ..boat(), title: "A" })
    b = add_to_issue(eva, issue, Draft { ..boat(), title: "B" })
    c = add_puzzle(eva, Draft { ..boat(), title: "C" })
    expect titles(eva.put("{issue}/puzzles/{c}", `{"position":1}`)) == "C A B"
    expect titles(eva.put("{issue}/puzzles/{a}", `{}`)) == "C A B"
    expect titles(eva.put("{issue}/puzzles/{c}", `{"position":3}`)) == "A B C"
    expect eva.put("{issue}/puzzles/{c}", `{"position":4}`).text_at("error") == "position"
    expect eva.put("{issue}/puzzles/{c}", `{"position":0}`).text_at("error") == "position"
    expect titles(eva.delete("{issue}/puzzles/{b}")) == "A C"
    expect eva.delete("{issue}/puzzles/{b}").status() == 404
  })
}

test "only a sound puzzle goes in an issue, with a contest if it has a prize" {
  with_server(() => {
    eva = publisher()
    issue = add_issue(eva, "2027-03-08")
    faulty = add_puzzle(eva, Draft { ..boat(), rows: 5 })
    expect eva.put("{issue}/puzzles/{faulty}", `{}`).text_at("error") == "unsound"

    (plain, prize) = (add_puzzle(eva, boat()), add_puzzle(eva, prize_boat()))
    expect eva.put("{issue}/puzzles/{plain}", `{"entry_days":7}`).text_at("error") == "entry_days"
    expect eva.put("{issue}/puzzles/{prize}", `{}`).text_at("error") == "entry_days"
    expect eva.put("{issue}/puzzles/{prize}", `{"entry_days":7}`).int_at("puzzles.0.entry_days")
      == 7
  })
}

test "a puzzle can't change until it's taken out of its issue" {
  with_server(() => {
    (eva, sam) = (publisher(), member("sam", "setter"))
    (issue, id) = (add_issue(eva, "2027-03-08"), add_puzzle(sam, boat()))
    expect sam.put("{issue}/puzzles/{id}", `{}`).status() == 403
    expect eva.put("{issue}/puzzles/{id}", `{}`).status() == 200
    expect "/issues/{sam.get("/puzzles").text_at("puzzles.0.issue")}" == issue
    expect sam.put("/puzzles/{id}", json.encode(prize_boat())).text_at("error") == "placed"
    expect sam.delete("/puzzles/{id}").text_at("error") == "placed"

    expect eva.delete(issue).status() == 204
    expect sam.put("/puzzles/{id}", json.encode(prize_boat())).status() == 200
  })
}

test "when two editors place a puzzle while its setter spoils it, just one of them succeeds" {
  with_server(() => {
    eva = publisher()
    issues = [add_issue(eva, "2027-03-08"), add_issue(eva, "2027-03-15")]
    id = add_puzzle(eva, boat())
    statuses = simulate(only: [], () => tasks.map_index(3, i => {
      if i < 2 { return eva.put("{issues[i]}/puzzles/{id}", `{}`).status() }
      eva.put("/puzzles/{id}", json.encode(Draft { ..boat(), rows: 5 })).status()
    }))

    expect statuses.sorted() == [200, 409, 409]
  })
}
