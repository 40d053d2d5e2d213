// Tests of starting the server with ONLY_PUBLISHER.
import json
import server/scenarios {
  checkpoint, fill_in_path, power_loss, run_command, send_sigterm, served_routes, start, TestClient,
}
import ./roles { Role }
import ./samples { readme_boat }
import ./scenes {
  add_issue, add_puzzle, add_to_issue, give_role, keyed, member, publisher, sign_up, signed_in,
  try_release, with_server,
}

with scenarios

// Each member's name and role, in the order that they joined.
fn roles_shown_to(staff: TestClient) -> List<Text> {
  listed = staff.get("/members")
  List.filled_by(listed.int_at("members.size"), i => {
    "{listed.text_at("members.{i}.name")} {listed.text_at("members.{i}.role")}"
  })
}

const nina_alone: List<Text> = [
  "PUBLISHER_NAME=nina",
  "PUBLISHER_PASSWORD=nina password",
  "ONLY_PUBLISHER=nina",
]

test "a new publisher replaces the others, who stay visitors after a restart" {
  with_server(() => {
    (pia, per) = (publisher(), member("per", "publisher"))
    _ = member("eva", "editor")
    puzzle = "/puzzles/{add_puzzle(member("sam", "setter"), readme_boat())}"
    (pers_own, body) = ("/puzzles/{add_puzzle(per, readme_boat())}", json.encode(readme_boat()))
    expect keyed(per, "revise").put(puzzle, body).text_at("prize_phrase") == "SÖT"

    for variables in [
      nina_alone,
      ["PUBLISHER_NAME=pia", "PUBLISHER_PASSWORD=pia password", "ONLY_PUBLISHER="],
    ] {
      start(variables)
      nina = signed_in("nina")
      expect roles_shown_to(nina)
        == ["pia visitor", "per visitor", "eva editor", "sam setter", "nina publisher"]
      expect nina.get(pers_own).text_at("prize_phrase") == "SÖT"
      for former in [pia, per, signed_in("pia"), signed_in("per")] {
        expect former.get("/issues").status() == 403
      }

      repeated = keyed(per, "revise").put(puzzle, body)
      expect repeated.status() == 403 and not repeated.contains("SÖT")
    }
  })
}

test "a start fails and demotes nobody, unless the name is a publisher's" {
  with_server(() => {
    (pia, per) = (publisher(), sign_up("per"))
    expect give_role(pia, per, "publisher").status() == 200
    _ = member("eva", "editor")

    send_sigterm()
    for variables in [
      "ONLY_PUBLISHER=eva",
      "ONLY_PUBLISHER=nobody",
      "PUBLISHER_NAME=eva ONLY_PUBLISHER=eva",
    ] {
      since = checkpoint()
      expect run_command(variables).exit_code == 2
      expect since.was_logged("ONLY_PUBLISHER: no publisher has that name")
    }

    start([])
    expect roles_shown_to(pia) == ["pia publisher", "per publisher", "eva editor"]
    expect give_role(pia, per, "visitor").text_at("error") == "outranked"

    start(["ONLY_PUBLISHER={each("pia", "PIA")}"])
    expect roles_shown_to(pia) == ["pia publisher", "per visitor", "eva editor"]
  })
}

// What a client gets from every route that reads, including any that's added later.
fn all_read_by(client: TestClient, ids: [Text]) -> List<(Text, Int, Text)> {
  reads = served_routes().filter(((method, _)) => method == "GET")
  reads.flat_map(((_, pattern)) => fill_in_path(pattern, ids)).map(path => {
    reply = client.get(path)
    (copy path, reply.status(), reply.body)
  })
}

type Which = Int where 0 <= it <= 3

test "whoever is kept is the only publisher, and the former ones read what a visitor does" (
  drawn: [Role; 4],
  kept: Which,
) {
  set_time_limit(5m)
  names = ["pia", "per", "eva", "sam"]
  roles = List.filled_by(4, i => if i == 0 or i == kept { Role.publisher } else { drawn[i] })
  with_server(() => {
    var clients: List<TestClient> = [publisher()]
    for i in 1..4 { clients.push(member(names[i], roles[i].name)) }
    visitor = member("vera", "visitor")
    issue = add_issue(clients[0], "2027-03-01")
    puzzle = add_to_issue(clients[0], issue, readme_boat())
    expect try_release(clients[0], issue).status() == 200
    ids: List<Text> = [puzzle, issue.trim_prefix("/issues/")]

    for name in [names[kept], ""] {
      power_loss()
      start(["ONLY_PUBLISHER={name}"])
      shown = roles_shown_to(clients[kept])
      for i, role in roles {
        is_former = role is :publisher and i != kept
        expect shown[i] == "{names[i]} {if is_former { Role.visitor.name } else { role.name }}"
        if is_former {
          expect all_read_by(clients[i], ids) == all_read_by(visitor, ids)
        }
      }
    }
  })
}

test "a former publisher's old writes stay withheld, whichever role they're given later" {
  (role, refusal) = each(("setter", "role_lowered"), ("publisher", "already_done"))
  with_server(() => {
    (pia, id) = (publisher(), sign_up("per"))
    expect give_role(pia, id, "publisher").status() == 200
    (puzzle, body) = ("/puzzles/{add_puzzle(pia, readme_boat())}", json.encode(readme_boat()))
    per = keyed(signed_in("per"), "revise")
    expect per.put(puzzle, body).contains("SÖT")

    start(["ONLY_PUBLISHER=pia"])
    expect give_role(pia, id, role).status() == 200
    expect per.put(puzzle, body).text_at("error") == refusal
  })
}

test "whatever fails during the start, a server that comes up has one publisher" {
  set_time_limit(5m)
  with_server(() => {
    for name in ["per", "nina"] { _ = member(name, "publisher") }
    send_sigterm()
    simulate(() => start(["ONLY_PUBLISHER=nina"]))
    power_loss()
    start(["ONLY_PUBLISHER="])
    expect roles_shown_to(signed_in("nina")) == ["pia visitor", "per visitor", "nina publisher"]
  })
}
