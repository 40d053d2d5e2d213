// Scenes in which readers withdraw their entries.
import tasks
import server/scenarios { anonymous, power_loss, start }
import ./contest_scenes { entry_path, form, puzzles_with_no_contest, RunningContest }
import ./samples { prize_row }
import ./scenes {
  add_issue, add_to_issue, change_role, in_magazine, keyed, member, set_clock, try_release,
  with_server,
}

with scenarios

// The contest's `entries` and `right`.
fn counts(contest: RunningContest) -> (Int, Int) {
  report = contest.report()
  (report.int_at("entries"), report.int_at("right"))
}

test "a withdrawn entry is gone for good and isn't drawn, and the others stand" {
  with_server(() => {
    contest = RunningContest()
    (ann, path) = (contest.entrant("ann", "söt"), entry_path(contest.id))
    others = [contest.entrant("bo", "söt"), contest.entrant("cia", "sot")]
    theirs = others.map(other => other.get(path).body)

    withdrawn = contest.withdraw(ann)
    expect withdrawn.status() == 204 and withdrawn.body == ""
    for _ in 0..2 {
      expect ann.get(path).status() == 404 and contest.withdraw(ann).status() == 404
      expect counts(contest) == (2, 1) and others.map(other => other.get(path).body) == theirs
      power_loss()
      start([])
    }

    contest.close()
    drawn = contest.draw(3)
    expect drawn.int_at("winners.size") == 1 and drawn.text_at("winners.0.name") == "bo"
  })
}

test "a reader who has withdrawn can enter again while the contest is open" {
  with_server(() => {
    contest = RunningContest()
    ann = contest.entrant("ann", "sot")
    expect contest.withdraw(ann).status() == 204
    expect ann.put(entry_path(contest.id), form("söt", contact: "Box 2")).status() == 200
    expect counts(contest) == (1, 1)

    contest.close()
    expect contest.draw(1).json_at("winners")
      == `[{"place":1,"name":"Ann","town":"Mora","contact":"Box 2"}]`
  })
}

test "a contest whose only right entry is withdrawn is like one that nobody got right" {
  with_server(() => {
    contest = RunningContest()
    ann = contest.entrant("ann", "söt")
    contest.close()
    expect try_release(contest.editor, contest.second).text_at("error") == "not_drawn"

    expect contest.withdraw(ann).status() == 204
    expect contest.enter(ann, "söt").text_at("error") == "contest_closed"
    expect contest.draw(1).text_at("error") == "no_right_entries"
    expect try_release(contest.editor, contest.second).status() == 200
    expect not ann.get(in_magazine(contest.second)).json_at("solutions.0").contains("winners")
  })
}

test "anyone who's signed in can withdraw their own entry, whatever their role is now" {
  with_server(() => {
    contest = RunningContest()
    (ann, bo, cia) =
      (contest.entrant("ann", "söt"), contest.entrant("bo", "söt"), contest.entrant("cia", "söt"))
    change_role("bo", "visitor")
    change_role("cia", "setter")
    expect bo.get(entry_path(contest.id)).status() == 403
      and contest.enter(bo, "söt").status() == 403

    for reader in [bo, cia] { expect contest.withdraw(reader).status() == 204 }
    expect contest.withdraw(contest.editor).status() == 404
    expect contest.withdraw(anonymous()).status() == 401
    expect counts(contest) == (1, 1) and ann.get(entry_path(contest.id)).text_at("name") == "ann"
  })
}

test "a withdrawal leaves the reader's entry in another contest alone" {
  with_server(() => {
    contest = RunningContest()
    (ann, issue) = (contest.entrant("ann", "söt"), add_issue(contest.editor, "2027-03-01"))
    other = entry_path(add_to_issue(contest.editor, issue, prize_row("ÅS")))
    expect try_release(contest.editor, issue).status() == 200
    entered = ann.put(other, form("ås"))

    expect contest.withdraw(ann).status() == 204
    expect entered.status() == 200 and ann.get(other).body == entered.body
  })
}

test "a caller with no entry gets the same 404, whatever the puzzle is" {
  with_server(() => {
    (contest, vera) = (RunningContest(), member("vera", "visitor"))
    _ = contest.entrant("ann", "söt")
    longest = "a".repeat(4_000)  // A whole path may have 4,096 bytes.
    ids = puzzles_with_no_contest(contest.editor) + [contest.id, longest]

    unknown = vera.delete(entry_path("unknown"))
    expect unknown.status() == 404
    for id in ids {
      refused = vera.delete(entry_path(id))
      expect refused.status() == 404 and refused.body == unknown.body
    }
  })
}

test "an entry can be withdrawn after its solution is released" {
  with_server(() => {
    contest = RunningContest()
    (_, cia) = (contest.entrant("ann", "söt"), contest.entrant("cia", "sot"))
    contest.close()
    expect contest.draw(1).status() == 200
      and try_release(contest.editor, contest.second).status() == 200

    set_clock(contest.closes_at + 24h * 7)
    expect contest.withdraw(cia).status() == 204 and counts(contest) == (1, 1)
  })
}

test "a winner who withdraws keeps their place with no contact, and can still be corrected" {
  with_server(() => {
    contest = RunningContest()
    ann = contest.entrant("ann", "söt")
    contest.close()
    expect contest.draw(1).status() == 200

    expect contest.withdraw(ann).status() == 204
    expect ann.get(entry_path(contest.id)).status() == 404 and counts(contest) == (0, 0)
    expect contest.report().json_at("winners") == `[{"place":1,"name":"ann","town":"Mora"}]`
    expect contest.draw(1).text_at("error") == "already_drawn"

    corrected = `[{"place":1,"name":"A.","town":"Mora"}]`
    expect contest.correct("1", `{"name":"A."}`).json_at("winners") == corrected
    expect try_release(contest.editor, contest.second).status() == 200
    expect ann.get(in_magazine(contest.second)).json_at("solutions.0.winners") == corrected
  })
}

test "a printed winner who withdraws changes nothing that was released" {
  with_server(() => {
    contest = RunningContest()
    ann = contest.entrant("ann", "söt")
    contest.close()
    expect contest.draw(1).status() == 200
      and try_release(contest.editor, contest.second).status() == 200
    printed = ann.get(in_magazine(contest.second))

    expect contest.withdraw(ann).status() == 204
    expect contest.report().json_at("winners") == printed.json_at("solutions.0.winners")
    expect ann.get(in_magazine(contest.second)).body == printed.body
  })
}

test "repeating a withdrawn entry's request neither shows it nor brings it back" {
  with_server(() => {
    (contest, ann) = (RunningContest(), member("ann", "subscriber"))
    entered = contest.enter(keyed(ann, "enter"), "söt")
    expect entered.status() == 200
      and contest.enter(keyed(ann, "enter"), "söt").body == entered.body

    if each(false, true) { scenarios.move_clock(-1h) }
    expect contest.withdraw(ann).status() == 204
    expect contest.enter(keyed(ann, "enter"), "söt").text_at("error") == "already_done"
    expect counts(contest) == (0, 0)

    power_loss()
    start([])
    again = ann.put(entry_path(contest.id), form("sot", contact: "Box 2"))
    expect contest.enter(keyed(ann, "enter"), "söt").text_at("error") == "already_done"
    expect again.status() == 200 and ann.get(entry_path(contest.id)).body == again.body
  })
}

test "a withdrawal and the entry after it can each be repeated, and that entry stands" {
  with_server(() => {
    contest = RunningContest()
    ann = contest.entrant("ann", "sot")
    for _ in 0..2 {
      expect contest.withdraw(keyed(ann, "withdraw")).status() == 204
      expect contest.enter(keyed(ann, "enter"), "söt").status() == 200 and counts(contest) == (1, 1)
    }
  })
}

test "a repeated draw or correction gets its first reply, without a contact that's been withdrawn" {
  with_server(() => {
    contest = RunningContest()
    (ann, _) = (contest.entrant("ann", "söt"), contest.entrant("bo", "söt"))
    pias = RunningContest { ..contest, editor: keyed(contest.editor, "draw") }
    evas = RunningContest { ..contest, editor: keyed(member("eva", "editor"), "correct") }
    contest.close()
    (drawn, corrected) = (pias.draw(2).body, evas.correct("1", `{"town":"Orsa"}`).body)
    expect contest.correct("2", `{"town":"Sveg"}`).status() == 200
    expect pias.draw(2).body == drawn and evas.correct("1", `{"town":"Orsa"}`).body == corrected

    hers = `,"contact":"ann@example.com"`
    expect drawn.contains(hers) and corrected.contains(hers)
    expect contest.withdraw(ann).status() == 204
    expect pias.draw(2).body == drawn.replace(hers, "")
    expect evas.correct("1", `{"town":"Orsa"}`).body == corrected.replace(hers, "")

    // Being given a role withholds her stored replies.
    change_role("eva", "editor")
    expect evas.correct("1", `{"town":"Orsa"}`).text_at("error") == "already_done"
  })
}

test "a withdrawal that races the draw either comes first, or leaves a winner with no contact" {
  with_server(() => {
    contest = RunningContest()
    ann = contest.entrant("ann", "söt")
    contest.close()
    (withdrawn, drawn) =
      simulate(only: [], () => tasks.all(() => contest.withdraw(ann), () => contest.draw(1)))

    expect withdrawn.status() == 204 and counts(contest) == (0, 0)
    winners = contest.report().json_at("winners")
    if drawn.status() == 200 {
      expect drawn.int_at("right") == 1 and winners == `[{"place":1,"name":"ann","town":"Mora"}]`
    } else {
      expect drawn.text_at("error") == "no_right_entries" and winners == "[]"
    }
  })
}

test "whatever fails, an entry whose withdrawal was acknowledged stays gone, and no other is lost" {
  set_time_limit(5m)
  with_server(() => {
    contest = RunningContest()
    (ann, bo) = (contest.entrant("ann", "söt"), contest.entrant("bo", "söt"))
    withdrawn = simulate(() => contest.withdraw(ann))
    power_loss()
    start([])

    expect bo.get(entry_path(contest.id)).text_at("name") == "bo"
    is_gone = ann.get(entry_path(contest.id)).status() == 404
    expect counts(contest) == if is_gone { (1, 1) } else { (2, 2) }
    if withdrawn.end is :status(204) { expect is_gone }
  })
}
