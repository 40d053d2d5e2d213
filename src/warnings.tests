import unicode
import server/private_rows { Private }
import server/saved_state
import server/scenarios { TestClient }
import ./contest_scenes { entry_path, form }
import ./draft { Draft, Picture }
import ./issue { Placement }
import ./roles { Role }
import ./samples { at, boat, clue, plain_row, png, prize_boat, prize_row, readme_boat, varied }
import ./scenes {
  add_issue, add_puzzle, add_to_issue, go_to, in_magazine, issue_after, member, prizes_warned_of,
  publisher, try_postpone, try_release, try_release_allowing, try_solution, with_server,
}

with scenarios

test "editors are warned of answers that a recent issue has, until the two are far enough apart" {
  with_server(() => {
    pia = publisher()
    (first, second) = (add_issue(pia, "2027-03-01"), add_issue(pia, "2027-05-29"))
    _ = add_to_issue(pia, first, boat())
    expect pia.get("{first}/warnings").int_at("repeats.size") == 0

    id = add_to_issue(pia, second, boat())
    expect try_release(pia, first).status() == 200
    warnings = pia.get("{second}/warnings")
    expect warnings.int_at("repeats.size") == 6 and warnings.text_at("repeats.0.answer") == "SÄTE"
    expect warnings.text_at("repeats.0.puzzles.0") == id
    expect "/issues/{warnings.text_at("repeats.0.other_issues.0")}" == first
    expect member("sam", "setter").get("{second}/warnings").status() == 403

    expect try_postpone(pia, second, "2027-05-31").status() == 200
    expect pia.get("{second}/warnings").int_at("repeats.size") == 0
  })
}

fn boat_that_says(text: Str) -> Draft {
  var draft = boat()
  draft.clues[1].text = text
  draft
}

test "editors are warned of a clue that gives away another puzzle of its issue, and may release it" {
  with_server(() => {
    pia = publisher()
    issue = add_issue(pia, "2027-03-01")
    (spoiled, spoiler) =
      (add_to_issue(pia, issue, boat()), add_to_issue(pia, issue, boat_that_says("Lurar i en båt")))
    warnings = pia.get("{issue}/warnings")
    expect warnings.int_at("answer_giveaways.size") == 1
    expect warnings.text_at("answer_giveaways.0.words") == "BÅT"
    expect warnings.json_at("answer_giveaways.0.gives_away") == json.encode([spoiled])
    expect warnings.text_at("answer_giveaways.0.printed_in.0.puzzle") == spoiler
    expect try_release(pia, issue).status() == 200
  })
}

test "a clue gives away another issue's prize phrase just while its contest is open" {
  with_server(() => {
    pia = publisher()
    (first, second) = (add_issue(pia, "2027-03-02"), add_issue(pia, "2027-03-16"))
    prize = add_to_issue(pia, first, prize_boat())
    _ = add_to_issue(pia, second, varied(boat_that_says("Gröt är inte hans mat"), 'L'))
    expect pia.get("{second}/warnings").int_at("prize_giveaways.size") == 0

    expect try_postpone(pia, first, "2027-03-03").status() == 200
    expect pia.get("{second}/warnings").text_at("prize_giveaways.0.gives_away.0") == prize

    expect try_postpone(pia, first, "2027-03-17").status() == 200
    expect pia.get("{second}/warnings").int_at("prize_giveaways.size") == 0
  })
}

test "an issue's own title can give away the prize phrase of one that comes out with it" {
  with_server(() => {
    pia = publisher()
    (first, second) = (add_issue(pia, "2027-03-02"), add_issue(pia, "2027-03-02"))
    prize = add_to_issue(pia, first, prize_boat())
    expect pia.patch(second, `{"title":"Gröt är gott"}`).status() == 200
    expect pia.get("{second}/warnings").text_at("prize_giveaways.0.gives_away.0") == prize
  })
}

test "editors are warned of a near copy's solution, while the original's contest is open" {
  with_server(() => {
    pia = publisher()
    (first, second) = (add_issue(pia, "2027-03-02"), add_issue(pia, "2027-03-09"))
    original = add_to_issue(pia, first, prize_boat())
    twin = add_puzzle(pia, varied(prize_boat(), 'L'))
    expect pia.put("{first}/puzzles/{twin}", `{"entry_days":7}`).status() == 200
    expect try_solution(pia, second, twin).status() == 200

    warnings = pia.get("{second}/warnings")
    expect warnings.int_at("prize_giveaways.size") == 1
    expect warnings.json_at("prize_giveaways.0.gives_away") == json.encode([original])
    expect warnings.text_at("prize_giveaways.0.printed_in.0.puzzle") == twin

    expect try_postpone(pia, second, "2027-03-16").status() == 200
    expect pia.get("{second}/warnings").int_at("prize_giveaways.size") == 0
  })
}

test "a released issue isn't warned of a contest that came out after it" {
  with_server(() => {
    pia = publisher()
    (a, b) = (add_issue(pia, "2027-03-01"), add_issue(pia, "2027-03-02"))
    _ = add_to_issue(pia, a, plain_row("rar", text: "Söt"))
    _ = add_to_issue(pia, b, readme_boat())
    expect try_release(pia, a).status() == 200
    go_to("2027-03-02")
    expect try_release(pia, b).status() == 200
    expect prizes_warned_of(pia, a) == []
  })
}

test "an accent or a ligature hides no prize phrase, and is printed as it was typed" {
  var texts: List<Text> = ["À la carte", "Crème", "Müsli", "\u{FB01}sk"]
  if each(false, true) { texts = texts.map(text => unicode.nfd(text)) }
  contests = ["a la carte", "creme", "musli", "fisk"].map(phrase => prize_row(phrase))
  with_server(() => {
    pia = publisher()
    issue = issue_after(pia, contests, texts)
    warned = prizes_warned_of(pia, issue)
    expect warned == ["ALACARTE", "CREME", "MUSLI", "FISK"]
    expect try_release(pia, issue).text_at("error") == "prize_in_print"
    expect try_release_allowing(pia, issue, warned).status() == 200

    sent = member("bo", "subscriber").get(in_magazine(issue))
    for i, text in texts { expect sent.text_at("puzzles.{i}.clues.0.text") == text }
  })
}

test "no accent makes or unmakes an Å or an Ö, and an answer still can't have one" {
  with_server(() => {
    pia = publisher()
    issue = issue_after(pia, [readme_boat(), prize_row("rag")], ["Sot", "Sôt", "Søt", "Råg"])
    expect prizes_warned_of(pia, issue) == []
    expect try_release(pia, issue).status() == 200

    accented = json.encode(prize_row("creme")).replace("creme", "crème")
    expect pia.post("/puzzles", accented).status() == 400
  })
}

test "a solution gives away a prize phrase of two letters that it has as an answer" {
  onion = Draft { ..prize_row("lök"), prize: [[at(1, 3), at(1, 2)]] }
  with_server(() => {
    pia = publisher()
    (a, b) = (add_issue(pia, "2027-03-01"), add_issue(pia, "2027-03-02"))
    _ = add_to_issue(pia, a, onion)
    beer = add_to_issue(pia, a, plain_row("öl"))
    expect try_solution(pia, b, beer).status() == 200
    expect try_release(pia, a).status() == 200

    go_to("2027-03-02")
    expect prizes_warned_of(pia, b) == ["ÖL"]
    expect try_release(pia, b).text_at("error") == "prize_in_print"
    expect try_release_allowing(pia, b, ["ÖL"]).status() == 200
  })
}

// Each text that someone writes for an issue, or for a puzzle or contest whose solution it has.
type Spot =
  | nowhere
  | issue_title
  | earlier_issue_title
  | in_blank(Part)
  | in_solution(Part)
  | in_winning_entry(Field)

type Part = title | clue | caption | image_name | answer | prize_phrase
type Field = reader_name | town | contact

fn every_spot() -> List<Spot> {
  var spots: List<Spot> = [:nowhere, :issue_title, :earlier_issue_title]
  for part in Part.all { spots.extend([Spot.in_blank(part), :in_solution(part)]) }
  for field in Field.all { spots.push(:in_winning_entry(field)) }
  spots
}

fn words_for(has_phrase: Bool) -> Text {
  if has_phrase { "Bred smör på" } else { "Frukost" }
}

// A puzzle with SMÖR in one part. Its prize phrase is its one answer, backward.
fn puzzle_with(part: Part?, usual_answer: Str) -> Draft {
  answer = match part {
    some(:answer) => "smör"
    some(:prize_phrase) => "röms"
    else => usual_answer
  }

  (title, caption) = (words_for(part == :title), words_for(part == :caption))
  image = if part == :image_name { "bild_smor2" } else { "bild" }
  Draft {
    title,
    rows: 1,
    columns: 6,
    pictures: [Picture { at: at(1, 1), rows: 1, columns: 1, caption, image }],
    clues: [clue(at(1, 2), :right, words_for(part == :clue), answer)],
    prize: [[at(1, 6), at(1, 5), at(1, 4), at(1, 3)]],
  }
}

fn add_short_contest(editor: TestClient, issue: Str, draft: Draft) -> Text {
  id = add_puzzle(editor, draft)
  for picture in draft.pictures {
    name = picture.image else continue
    expect editor.call_with_bytes("PUT", "/puzzles/{id}/images/{name}", png()).status() == 204
  }

  expect editor.put("{issue}/puzzles/{id}", `{"entry_days":1}`).status() == 200
  id
}

// This judges only by what a subscriber is sent, and knows nothing of which texts are searched.
test "editors are warned and stopped just if subscribers would get an open contest's prize phrase" {
  spot = each(every_spot())
  with_server(() => {
    pia = publisher()
    (first, second) = (add_issue(pia, "2027-03-01"), add_issue(pia, "2027-03-05"))
    contest = add_to_issue(pia, first, Draft {
      title: "Tävling",
      rows: 5,
      columns: 1,
      clues: [clue(at(1, 1), :down, "Fett", "smör")],
      prize: [[at(2, 1), at(3, 1), at(4, 1), at(5, 1)]],
    })

    solved = puzzle_with(if spot is :in_solution(part) { part } else { none }, "mjuk")
    solved_id = add_short_contest(pia, first, solved)
    expect try_solution(pia, second, solved_id).status() == 200
    _ = add_short_contest(
      pia,
      second,
      puzzle_with(if spot is :in_blank(part) { part } else { none }, "hård"),
    )
    if spot is :issue_title | :earlier_issue_title {
      renamed = if spot is :issue_title { second } else { first }
      expect pia.patch(renamed, `{"title":"Smör och bröd"}`).status() == 200
    }

    expect try_release_allowing(pia, first, ["SMÖR"]).status() == 200
    field: Field? = if spot is :in_winning_entry(chosen) { chosen } else { none }
    entry = form(
      pia.get("/puzzles/{solved_id}").text_at("prize_phrase"),
      words_for(field == :reader_name),
      words_for(field == :town),
      words_for(field == :contact),
    )

    expect member("ann", "subscriber").put(entry_path(solved_id), entry).status() == 200
    go_to("2027-03-05")
    expect pia.post("/contests/{solved_id}/draw", `{"winners":1}`).status() == 200
    warned = pia.get("{second}/warnings").json_at("prize_giveaways").contains(contest)
    unasked = try_release(pia, second)
    is_stopped = unasked.status() != 200
    if is_stopped {
      expect unasked.text_at("error") == "prize_in_print"
      expect try_release_allowing(pia, second, ["SMÖR"]).status() == 200
    }

    sent = unicode.lower(pia.get(in_magazine(second)).body)
    expect warned == (sent.contains("smör") or sent.contains("smor"))
    expect is_stopped == warned
  })
}

// Work that grows faster than the number of puzzles runs into the limit on a test's steps.
test "the most issues that there can be, all open and all alike, are searched in time" {
  set_time_limit(120s)
  draft = Draft { ..prize_boat(), title: "Gröt är för en räv" }
  (now, stored) = (Moment.epoch(), Private("sam", draft))
  var state = State {}
  for number in 10_000..20_000 {
    puzzles = List.filled_by(25, i => Placement { puzzle: "{number}.{i + 10}", entry_days: 365 })
    for placement in puzzles { state.puzzles.put(placement.puzzle, stored) }
    state.issues.put("{number}", Issue { title: "Kryss", planned_at: now, puzzles })
  }

  editor = access.writer_for(saved_state.fake_tx("eva", now, Role.editor.rank))
  issue = state.issues.get("10000") else panic("that's the first")
  expect find_repeats(state, editor, "10000", issue, now).map(repeat => repeat.other_issues.size)
    == List.filled(6, 9_999)

  searched = issue_search.all_giveaways(state, editor, "10000", issue, now)
  for found in [searched.prize_phrases, searched.answers] {
    expect found.map(giveaway => giveaway.gives_away.size) == [250_000]
  }
}
