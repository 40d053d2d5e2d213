import server/scenarios { power_loss, start }
import ./contest_scenes { entry_path, form, puzzles_with_no_contest, RunningContest }
import ./draft { Draft }
import ./samples { at, clue }
import ./scenes {
  add_issue, add_to_issue, change_role, member, publisher, set_clock, signed_in, try_release,
  with_server,
}

with scenarios

test "a phrase is spelled as an answer is, and a later entry replaces an earlier one" {
  with_server(() => {
    (contest, ann, bo) = (RunningContest(), member("ann", "subscriber"), member("bo", "subscriber"))
    expect ann.get(entry_path(contest.id)).status() == 404
    for (typed, phrase) in [
      ("söt", "SÖT"),
      ("S-O\u{308} T", "SÖT"),
      ("sot", "SOT"),
      ("idé", "IDE"),
      ("söl", "SÖL"),
    ] {
      reply = ann.put(entry_path(contest.id), form(typed))
      expect reply.status() == 200 and reply.is_time_near("entered_at", 0s)
      expect reply.body
        == form(phrase).replace("}", ",\"entered_at\":{reply.json_at("entered_at")}}")
      expect ann.get(entry_path(contest.id)).body == reply.body
    }

    power_loss()
    start([])
    expect ann.get(entry_path(contest.id)).text_at("phrase") == "SÖL"
    for other in [bo, contest.editor] { expect other.get(entry_path(contest.id)).status() == 404 }
  })
}

test "a bad entry gets 400, isn't logged, and leaves the earlier one standing" {
  with_server(() => {
    (contest, ann, longest) = (RunningContest(), member("ann", "subscriber"), "ö".repeat(100))
    since = scenarios.checkpoint()
    first = ann.put(entry_path(contest.id), form("söt", longest, longest, longest))
    var bodies = ["söta", "sö", "söt!", "sø t", "", " - "].map(phrase => form(phrase))
    for bad in ["", " ", "\u{200B}\u{A0}", "{longest}a"] {
      bodies.extend([form("söl", name: bad), form("söl", town: bad), form("söl", contact: bad)])
    }

    for body in bodies + ["", `{"phrase":"söl"}`] {
      expect ann.put(entry_path(contest.id), body).status() == 400
    }

    expect first.status() == 200 and ann.get(entry_path(contest.id)).body == first.body
    for text in ["söt", "SÖT", "Mora", longest] { expect not since.was_logged(text) }
  })
}

test "a prize phrase can be entered though it's longer than any answer" {
  var draft = Draft { title: "Långt", rows: 4, columns: 50 }
  for row in 1..=4 {
    draft.clues.push(clue(at(row, 1), :right, "Skärgård", "ö".repeat(49)))
    draft.prize.push(List.filled_by(49, i => at(row, i + 2)))
  }

  with_server(() => {
    (pia, ann) = (publisher(), member("ann", "subscriber"))
    issue = add_issue(pia, "2027-03-01")
    id = add_to_issue(pia, issue, draft)
    expect try_release(pia, issue).status() == 200
    expect ann.put(entry_path(id), form("ö".repeat(196))).text_at("phrase") == "Ö".repeat(196)
  })
}

test "staff can't enter, and nor can the puzzle's setter in any role" {
  with_server(() => {
    contest = RunningContest()
    change_role("sam", "subscriber")
    if each(false, true) { contest.close() }
    for client in [
      contest.editor,
      member("eva", "editor"),
      member("siv", "setter"),
      signed_in("sam"),
    ] {
      refused = contest.enter(client, "söt")
      expect refused.status() == 403 and refused.text_at("error") == "not_eligible"
      expect contest.enter(client, "söta").status() == 400
    }
  })
}

test "whatever isn't a released prize puzzle gets the same 404, but a visitor gets 403" {
  with_server(() => {
    (pia, ann, vera) = (publisher(), member("ann", "subscriber"), member("vera", "visitor"))
    ids = puzzles_with_no_contest(pia)
    unknown = ann.get(entry_path("unknown")).body
    for path in ids.map(id => entry_path(id)) {
      for reply in [ann.put(path, form("ås")), ann.put(path, "bad"), ann.get(path)] {
        expect reply.status() == 404 and reply.body == unknown
      }

      expect vera.put(path, form("ås")).status() == 403 and vera.get(path).status() == 403
    }
  })
}

test "entries close at closes_at, and a released solution keeps them closed if the clock goes back" {
  with_server(() => {
    (contest, ann) = (RunningContest(), member("ann", "subscriber"))
    set_clock(contest.closes_at - 1m)
    expect contest.enter(ann, "sot").status() == 200
    contest.close()
    refused = contest.enter(ann, "söt")
    expect refused.status() == 409 and refused.text_at("error") == "contest_closed"
    expect contest.enter(ann, "söta").status() == 400

    expect try_release(contest.editor, contest.second).status() == 200
    set_clock(contest.closes_at - 24h)
    expect contest.enter(ann, "söt").text_at("error") == "contest_closed"
    expect ann.get(entry_path(contest.id)).text_at("phrase") == "SOT"
  })
}
