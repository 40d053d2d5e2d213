import server/scenarios
import ./samples { boat, prize_boat }
import ./scenes { add_puzzle, change_role, member, publisher, with_server }

with scenarios

test "a draft comes back traced and filled, with its prize phrase" {
  with_server(() => {
    saved = member("sam", "setter").post("/puzzles", json.encode(prize_boat()))
    expect saved.status() == 201 and saved.json_at("is_sound") == "true"
    expect saved.json_at("grid") == `["**#B#","**RÅG","#SÄTE","#ÖV-R"]`
    expect saved.text_at("prize_phrase") == "GRÖT ÄR"
    expect saved.text_at("answers.2.answer") == "BÅT"
    expect saved.json_at("answers.2.squares")
      == `[{"row":1,"column":4},{"row":2,"column":4},{"row":3,"column":4}]`
  })
}

test "a faulty draft is saved with its problems, and can be mended or deleted" {
  with_server(() => {
    sam = member("sam", "setter")
    id = sam.post("/puzzles", json.encode(boat()).replace("råg", "rag")).text_at("id")
    shown = sam.get("/puzzles/{id}")
    expect shown.json_at("is_sound") == "false" and shown.text_at("grid.1") == "**R.G"
    expect shown.json_at("problems")
      == `[{"at":{"row":2,"column":4},"code":"crossing","message":"The answers that cross here have A and Å."}]`

    expect sam.put("/puzzles/{id}", json.encode(boat())).int_at("problems.size") == 0
    expect sam.get("/puzzles/{id}").json_at("draft") == json.encode(boat())
    expect sam.delete("/puzzles/{id}").status() == 204
    expect sam.get("/puzzles/{id}").status() == 404
  })
}

test "an answer that can't be spelled is refused" {
  with_server(() => {
    sam = member("sam", "setter")
    for answer in ["røg", "r2g", " - ", ""] {
      refused = sam.post("/puzzles", json.encode(boat()).replace("råg", answer))
      expect refused.status() == 400 and refused.text_at("field") == "clues[0].answer"
    }
  })
}

test "a draft is for its setter and the editors" {
  with_server(() => {
    (sam, siv, eva) = (member("sam", "setter"), member("siv", "setter"), member("eva", "editor"))
    (id, body) = (add_puzzle(sam, boat()), json.encode(prize_boat()))
    expect member("bo", "subscriber").get("/puzzles/{id}").status() == 403
    expect siv.get("/puzzles/{id}").status() == 404
    expect siv.put("/puzzles/{id}", body).status() == 404
    expect siv.delete("/puzzles/{id}").status() == 404
    expect siv.get("/puzzles").int_at("puzzles.size") == 0

    expect eva.get("/puzzles").text_at("puzzles.0.id") == id
    expect eva.put("/puzzles/{id}", body).status() == 200
    expect sam.get("/puzzles").json_at("puzzles.0.has_prize") == "true"
  })
}

fn puzzles_on(page: scenarios.Reply) -> List<Text> {
  List.filled_by(page.int_at("puzzles.size"), i => page.text_at("puzzles.{i}.id"))
}

test "a setter lists their own puzzles a page at a time, and has them back along with the role" {
  with_server(() => {
    (sam, siv) = (member("sam", "setter"), member("siv", "setter"))
    ids = [sam, siv, sam, sam].map(setter => add_puzzle(setter, boat()))
    first = sam.get("/puzzles?limit=2")
    next_page = "/puzzles?limit=2&from={first.text_at("next")}"
    second = sam.get(next_page)
    expect puzzles_on(first) == [ids[0], ids[2]] and puzzles_on(second) == [ids[3]]

    change_role("sam", "subscriber")
    expect sam.get("/puzzles/{ids[0]}").status() == 403
    expect puzzles_on(publisher().get("/puzzles")) == ids

    change_role("sam", "setter")
    expect sam.get("/puzzles?limit=2").body == first.body and sam.get(next_page).body == second.body
  })
}
