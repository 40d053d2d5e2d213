import server/scenarios
import ./draft { Draft }
import ./samples { boat, prize_boat }
import ./scenes {
  add_issue, add_puzzle, add_to_issue, member, publisher, try_postpone, try_release, try_solution,
  with_server,
}

with scenarios

test "editors are warned of answers that a recent issue has, until the two are far enough apart" {
  with_server(() => {
    eva = publisher()
    (first, second) = (add_issue(eva, "2027-03-01"), add_issue(eva, "2027-05-29"))
    _ = add_to_issue(eva, first, boat())
    expect eva.get("{first}/warnings").int_at("repeats.size") == 0

    id = add_to_issue(eva, second, boat())
    expect try_release(eva, first).status() == 200
    warnings = eva.get("{second}/warnings")
    expect warnings.int_at("repeats.size") == 6 and warnings.text_at("repeats.0.answer") == "SÄTE"
    expect warnings.text_at("repeats.0.puzzles.0") == id
    expect "/issues/{warnings.text_at("repeats.0.other_issues.0")}" == first
    expect member("sam", "setter").get("{second}/warnings").status() == 403

    expect try_postpone(eva, second, "2027-05-31").status() == 200
    expect eva.get("{second}/warnings").int_at("repeats.size") == 0
  })
}

fn boat_that_says(text: Str) -> Draft {
  var draft = boat()
  draft.clues[1].text = text
  draft
}

test "editors are warned of a clue that gives away another puzzle of its issue, and may release it" {
  with_server(() => {
    eva = publisher()
    issue = add_issue(eva, "2027-03-01")
    (spoiled, spoiler) =
      (add_to_issue(eva, issue, boat()), add_to_issue(eva, issue, boat_that_says("Lurar i en båt")))
    warnings = eva.get("{issue}/warnings")
    expect warnings.int_at("answer_giveaways.size") == 1
    expect warnings.text_at("answer_giveaways.0.words") == "BÅT"
    expect warnings.json_at("answer_giveaways.0.gives_away") == json.encode([spoiled])
    expect warnings.text_at("answer_giveaways.0.printed_in.0.puzzle") == spoiler
    expect try_release(eva, issue).status() == 200
  })
}

test "a clue gives away another issue's prize phrase just while its contest is open" {
  with_server(() => {
    eva = publisher()
    (first, second) = (add_issue(eva, "2027-03-02"), add_issue(eva, "2027-03-16"))
    prize = add_to_issue(eva, first, prize_boat())
    _ = add_to_issue(eva, second, boat_that_says("Gröt är inte hans mat"))
    expect eva.get("{second}/warnings").int_at("prize_giveaways.size") == 0

    expect try_postpone(eva, first, "2027-03-03").status() == 200
    expect eva.get("{second}/warnings").text_at("prize_giveaways.0.gives_away.0") == prize

    expect try_postpone(eva, first, "2027-03-17").status() == 200
    expect eva.get("{second}/warnings").int_at("prize_giveaways.size") == 0
  })
}

test "an issue's own title can give away the prize phrase of one that comes out with it" {
  with_server(() => {
    eva = publisher()
    (first, second) = (add_issue(eva, "2027-03-02"), add_issue(eva, "2027-03-02"))
    prize = add_to_issue(eva, first, prize_boat())
    expect eva.patch(second, `{"title":"Gröt är gott"}`).status() == 200
    expect eva.get("{second}/warnings").text_at("prize_giveaways.0.gives_away.0") == prize
  })
}

test "editors are warned of a copy's solution, while the original's contest is open" {
  with_server(() => {
    eva = publisher()
    (first, second) = (add_issue(eva, "2027-03-02"), add_issue(eva, "2027-03-09"))
    original = add_to_issue(eva, first, prize_boat())
    twin = add_puzzle(eva, prize_boat())
    expect eva.put("{first}/puzzles/{twin}", `{"entry_days":7}`).status() == 200
    expect try_solution(eva, second, twin).status() == 200

    warnings = eva.get("{second}/warnings")
    expect warnings.int_at("prize_giveaways.size") == 1
    expect warnings.json_at("prize_giveaways.0.gives_away") == json.encode([original])
    expect warnings.text_at("prize_giveaways.0.printed_in.0.puzzle") == twin

    expect try_postpone(eva, second, "2027-03-16").status() == 200
    expect eva.get("{second}/warnings").int_at("prize_giveaways.size") == 0
  })
}
