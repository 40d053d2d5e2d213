// Tests of starting the server with ONLY_PUBLISHER.
import json
import server/scenarios { checkpoint, run_command, send_sigterm, start, TestClient }
import ./samples { readme_boat }
import ./scenes { add_puzzle, give_role, keyed, member, publisher, sign_up, signed_in, with_server }

with scenarios

// Each member's name and role, in the order that they joined.
fn roles_shown_to(staff: TestClient) -> List<Text> {
  listed = staff.get("/members")
  List.filled_by(listed.int_at("members.size"), i => {
    "{listed.text_at("members.{i}.name")} {listed.text_at("members.{i}.role")}"
  })
}

const nina_alone: List<Text> = [
  "PUBLISHER_NAME=nina",
  "PUBLISHER_PASSWORD=nina password",
  "ONLY_PUBLISHER=nina",
]

test "a new publisher replaces the others, who stay visitors after a restart" {
  with_server(() => {
    (pia, per) = (publisher(), member("per", "publisher"))
    _ = member("eva", "editor")
    puzzle = "/puzzles/{add_puzzle(member("sam", "setter"), readme_boat())}"
    (pers_own, body) = ("/puzzles/{add_puzzle(per, readme_boat())}", json.encode(readme_boat()))
    expect keyed(per, "revise").put(puzzle, body).text_at("prize_phrase") == "SÖT"

    for variables in [
      nina_alone,
      ["PUBLISHER_NAME=pia", "PUBLISHER_PASSWORD=pia password", "ONLY_PUBLISHER="],
    ] {
      start(variables)
      nina = signed_in("nina")
      expect roles_shown_to(nina)
        == ["pia visitor", "per visitor", "eva editor", "sam setter", "nina publisher"]
      expect nina.get(pers_own).text_at("prize_phrase") == "SÖT"
      for former in [pia, per, signed_in("pia"), signed_in("per")] {
        expect former.get("/issues").status() == 403
      }

      repeated = keyed(per, "revise").put(puzzle, body)
      expect repeated.status() == 403 and not repeated.contains("SÖT")
    }
  })
}

test "a start fails and demotes nobody, unless the name is a publisher's" {
  with_server(() => {
    (pia, per) = (publisher(), sign_up("per"))
    expect give_role(pia, per, "publisher").status() == 200
    _ = member("eva", "editor")

    send_sigterm()
    for variables in [
      "ONLY_PUBLISHER=eva",
      "ONLY_PUBLISHER=nobody",
      "PUBLISHER_NAME=eva ONLY_PUBLISHER=eva",
    ] {
      since = checkpoint()
      expect run_command(variables).exit_code == 2
      expect since.was_logged("ONLY_PUBLISHER: no publisher has that name")
    }

    start([])
    expect roles_shown_to(pia) == ["pia publisher", "per publisher", "eva editor"]
    expect give_role(pia, per, "visitor").text_at("error") == "outranked"

    start(["ONLY_PUBLISHER={each("pia", "PIA")}"])
    expect roles_shown_to(pia) == ["pia publisher", "per visitor", "eva editor"]
  })
}
