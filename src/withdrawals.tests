// Scenes in which readers withdraw their entries.
import tasks
import server/scenarios { anonymous, power_loss, start, TestClient }
import ./contests { Boat, change_role, entry_path, form }
import ./samples { one_word }
import ./scenes {
  add_issue, add_to_issue, in_magazine, keyed, member, set_clock, try_release, with_server,
}

with scenarios

// Returns a new subscriber who has entered.
fn entrant(boat: Boat, name: Str, phrase: Str) -> TestClient {
  reader = member(name, "subscriber")
  expect boat.enter(reader, phrase).status() == 200
  reader
}

// The contest's `entries` and `right`.
fn counts(boat: Boat) -> (Int, Int) {
  report = boat.report()
  (report.int_at("entries"), report.int_at("right"))
}

test "a withdrawn entry is gone for good and isn't drawn, and the others stand" {
  with_server(() => {
    boat = Boat()
    (ann, path) = (entrant(boat, "ann", "söt"), entry_path(boat.id))
    others = [entrant(boat, "bo", "söt"), entrant(boat, "cia", "sot")]
    theirs = others.map(other => other.get(path).body)

    withdrawn = boat.withdraw(ann)
    expect withdrawn.status() == 204 and withdrawn.body == ""
    for _ in 0..2 {
      expect ann.get(path).status() == 404 and boat.withdraw(ann).status() == 404
      expect counts(boat) == (2, 1) and others.map(other => other.get(path).body) == theirs
      power_loss()
      start([])
    }

    boat.close()
    drawn = boat.draw(3)
    expect drawn.int_at("winners.size") == 1 and drawn.text_at("winners.0.name") == "bo"
  })
}

test "a reader who has withdrawn can enter again while the contest is open" {
  with_server(() => {
    boat = Boat()
    ann = entrant(boat, "ann", "sot")
    expect boat.withdraw(ann).status() == 204
    expect ann.put(entry_path(boat.id), form("söt", contact: "Box 2")).status() == 200
    expect counts(boat) == (1, 1)

    boat.close()
    expect boat.draw(1).json_at("winners")
      == `[{"place":1,"name":"Ann","town":"Mora","contact":"Box 2"}]`
  })
}

test "a contest whose only right entry is withdrawn is like one that nobody got right" {
  with_server(() => {
    boat = Boat()
    ann = entrant(boat, "ann", "söt")
    boat.close()
    expect try_release(boat.editor, boat.second).text_at("error") == "not_drawn"

    expect boat.withdraw(ann).status() == 204
    expect boat.enter(ann, "söt").text_at("error") == "contest_closed"
    expect boat.draw(1).text_at("error") == "no_right_entries"
    expect try_release(boat.editor, boat.second).status() == 200
    expect not ann.get(in_magazine(boat.second)).json_at("solutions.0").contains("winners")
  })
}

test "anyone who's signed in can withdraw their own entry, whatever their role is now" {
  with_server(() => {
    boat = Boat()
    (ann, bo, cia) =
      (entrant(boat, "ann", "söt"), entrant(boat, "bo", "söt"), entrant(boat, "cia", "söt"))
    change_role("bo", "visitor")
    change_role("cia", "setter")
    expect bo.get(entry_path(boat.id)).status() == 403 and boat.enter(bo, "söt").status() == 403

    for reader in [bo, cia] { expect boat.withdraw(reader).status() == 204 }
    expect boat.withdraw(boat.editor).status() == 404
    expect boat.withdraw(anonymous()).status() == 401
    expect counts(boat) == (1, 1) and ann.get(entry_path(boat.id)).text_at("name") == "ann"
  })
}

test "a withdrawal leaves the reader's entry in another contest alone" {
  with_server(() => {
    boat = Boat()
    (ann, issue) = (entrant(boat, "ann", "söt"), add_issue(boat.editor, "2027-03-01"))
    other = entry_path(add_to_issue(boat.editor, issue, one_word("ÅS")))
    expect try_release(boat.editor, issue).status() == 200
    entered = ann.put(other, form("ås"))

    expect boat.withdraw(ann).status() == 204
    expect entered.status() == 200 and ann.get(other).body == entered.body
  })
}

test "a caller with no entry gets the same 404, whatever the puzzle is" {
  with_server(() => {
    (boat, vera) = (Boat(), member("vera", "visitor"))
    _ = entrant(boat, "ann", "söt")
    pia = boat.editor
    (released, planned) = (add_issue(pia, "2027-03-01"), add_issue(pia, "2027-03-01"))
    ids = [
      boat.id,
      add_to_issue(pia, released, samples.varied(samples.boat(), 'L')),
      add_to_issue(pia, planned, one_word("ÅS")),
      "a".repeat(4_000),  // A whole path may have 4,096 bytes.
    ]
    expect try_release(pia, released).status() == 200

    unknown = vera.delete(entry_path("unknown"))
    expect unknown.status() == 404
    for id in ids {
      refused = vera.delete(entry_path(id))
      expect refused.status() == 404 and refused.body == unknown.body
    }
  })
}

test "an entry can be withdrawn after its solution is released" {
  with_server(() => {
    boat = Boat()
    (_, cia) = (entrant(boat, "ann", "söt"), entrant(boat, "cia", "sot"))
    boat.close()
    expect boat.draw(1).status() == 200 and try_release(boat.editor, boat.second).status() == 200

    set_clock(boat.closes_at + 24h * 7)
    expect boat.withdraw(cia).status() == 204 and counts(boat) == (1, 1)
  })
}

test "a winner who withdraws keeps their place with no contact, and can still be corrected" {
  with_server(() => {
    boat = Boat()
    ann = entrant(boat, "ann", "söt")
    boat.close()
    expect boat.draw(1).status() == 200

    expect boat.withdraw(ann).status() == 204
    expect ann.get(entry_path(boat.id)).status() == 404 and counts(boat) == (0, 0)
    expect boat.report().json_at("winners") == `[{"place":1,"name":"ann","town":"Mora"}]`
    expect boat.draw(1).text_at("error") == "already_drawn"

    corrected = `[{"place":1,"name":"A.","town":"Mora"}]`
    expect boat.correct("1", `{"name":"A."}`).json_at("winners") == corrected
    expect try_release(boat.editor, boat.second).status() == 200
    expect ann.get(in_magazine(boat.second)).json_at("solutions.0.winners") == corrected
  })
}

test "a printed winner who withdraws changes nothing that was released" {
  with_server(() => {
    boat = Boat()
    ann = entrant(boat, "ann", "söt")
    boat.close()
    expect boat.draw(1).status() == 200 and try_release(boat.editor, boat.second).status() == 200
    printed = ann.get(in_magazine(boat.second))

    expect boat.withdraw(ann).status() == 204
    expect boat.report().json_at("winners") == printed.json_at("solutions.0.winners")
    expect ann.get(in_magazine(boat.second)).body == printed.body
  })
}

test "repeating a withdrawn entry's request neither shows it nor brings it back" {
  with_server(() => {
    (boat, ann) = (Boat(), member("ann", "subscriber"))
    entered = boat.enter(keyed(ann, "enter"), "söt")
    expect entered.status() == 200 and boat.enter(keyed(ann, "enter"), "söt").body == entered.body

    if each(false, true) { scenarios.move_clock(-1h) }
    expect boat.withdraw(ann).status() == 204
    expect boat.enter(keyed(ann, "enter"), "söt").text_at("error") == "already_done"
    expect counts(boat) == (0, 0)

    power_loss()
    start([])
    again = ann.put(entry_path(boat.id), form("sot", contact: "Box 2"))
    expect boat.enter(keyed(ann, "enter"), "söt").text_at("error") == "already_done"
    expect again.status() == 200 and ann.get(entry_path(boat.id)).body == again.body
  })
}

test "a withdrawal and the entry after it can each be repeated, and that entry stands" {
  with_server(() => {
    boat = Boat()
    ann = entrant(boat, "ann", "sot")
    for _ in 0..2 {
      expect boat.withdraw(keyed(ann, "withdraw")).status() == 204
      expect boat.enter(keyed(ann, "enter"), "söt").status() == 200 and counts(boat) == (1, 1)
    }
  })
}

test "a repeated draw or correction gets its first reply, without a contact that's been withdrawn" {
  with_server(() => {
    boat = Boat()
    (ann, _) = (entrant(boat, "ann", "söt"), entrant(boat, "bo", "söt"))
    pias = Boat { ..boat, editor: keyed(boat.editor, "draw") }
    evas = Boat { ..boat, editor: keyed(member("eva", "editor"), "correct") }
    boat.close()
    (drawn, corrected) = (pias.draw(2).body, evas.correct("1", `{"town":"Orsa"}`).body)
    expect boat.correct("2", `{"town":"Sveg"}`).status() == 200
    expect pias.draw(2).body == drawn and evas.correct("1", `{"town":"Orsa"}`).body == corrected

    hers = `,"contact":"ann@example.com"`
    expect drawn.contains(hers) and corrected.contains(hers)
    expect boat.withdraw(ann).status() == 204
    expect pias.draw(2).body == drawn.replace(hers, "")
    expect evas.correct("1", `{"town":"Orsa"}`).body == corrected.replace(hers, "")

    // Being given a role withholds her stored replies.
    change_role("eva", "editor")
    expect evas.correct("1", `{"town":"Orsa"}`).text_at("error") == "already_done"
  })
}

test "a withdrawal that races the draw either comes first, or leaves a winner with no contact" {
  with_server(() => {
    boat = Boat()
    ann = entrant(boat, "ann", "söt")
    boat.close()
    (withdrawn, drawn) =
      simulate(only: [], () => tasks.all(() => boat.withdraw(ann), () => boat.draw(1)))

    expect withdrawn.status() == 204 and counts(boat) == (0, 0)
    winners = boat.report().json_at("winners")
    if drawn.status() == 200 {
      expect drawn.int_at("right") == 1 and winners == `[{"place":1,"name":"ann","town":"Mora"}]`
    } else {
      expect drawn.text_at("error") == "no_right_entries" and winners == "[]"
    }
  })
}

test "whatever fails, an entry whose withdrawal was acknowledged stays gone, and no other is lost" {
  set_time_limit(5m)
  with_server(() => {
    boat = Boat()
    (ann, bo) = (entrant(boat, "ann", "söt"), entrant(boat, "bo", "söt"))
    withdrawn = simulate(() => boat.withdraw(ann))
    power_loss()
    start([])

    expect bo.get(entry_path(boat.id)).text_at("name") == "bo"
    is_gone = ann.get(entry_path(boat.id)).status() == 404
    expect counts(boat) == if is_gone { (1, 1) } else { (2, 2) }
    if withdrawn.end is :status(204) { expect is_gone }
  })
}
