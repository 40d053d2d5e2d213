import server/scenarios { anonymous }
import ./samples { prize_boat }
import ./scenes { add_puzzle, sign_up, signed_in, member, publisher, give_role, with_server }

with scenarios

const new_issue = `{"title":"Nr 1","planned_at":"2027-03-08T06:00:00+01:00"}`

test "planning an issue takes an editor, from the moment that the role is given or taken" {
  with_server(() => {
    expect anonymous().post("/issues", new_issue).status() == 401

    (id, vera) = (sign_up("vera"), signed_in("vera"))
    expect vera.post("/issues", new_issue).status() == 403
    expect give_role(publisher(), id, "editor").text_at("role") == "editor"
    expect vera.post("/issues", new_issue).text_at("planned_at") == "2027-03-08T05:00:00.000Z"
    expect give_role(publisher(), id, "setter").status() == 200
    expect vera.post("/issues", new_issue).status() == 403
  })
}

test "an editor gives roles up to their own, to those below them" {
  with_server(() => {
    (eva, id) = (member("eva", "editor"), sign_up("sam"))
    expect give_role(signed_in("sam"), id, "editor").status() == 403
    expect give_role(eva, id, "publisher").status() == 403
    expect give_role(eva, id, "owner").status() == 400
    expect give_role(eva, "nobody", "setter").status() == 404
    expect give_role(eva, id, "editor").status() == 200
    expect give_role(eva, id, "visitor").status() == 403
  })
}

test "editors list the members a page at a time" {
  with_server(() => {
    sam = member("sam", "setter")
    expect sam.get("/members").status() == 403

    first = publisher().get("/members?limit=1")
    expect first.text_at("members.0.role") == "publisher"
    second = publisher().get("/members?from={first.text_at("next")}")
    expect second.int_at("members.size") == 1 and second.text_at("members.0.name") == "sam"
  })
}

test "a former editor can't repeat an old request to see another setter's answers" {
  with_server(() => {
    puzzle = "/puzzles/{add_puzzle(member("sam", "setter"), prize_boat())}"
    (id, body) = (sign_up("eva"), json.encode(prize_boat()))
    expect give_role(publisher(), id, "editor").status() == 200
    eva = signed_in("eva").with_header("idempotency-key", "revise")
    expect eva.put(puzzle, body).text_at("prize_phrase") == "GRÖT ÄR"

    expect give_role(publisher(), id, "setter").status() == 200
    repeated = eva.put(puzzle, body)
    expect repeated.status() == 409 and not repeated.contains("GRÖT")
  })
}
