import ./samples { at, boat, characters_with, padded, prize_boat, prize_row, with_clues }
import ./sketches { Sketch }

// The words of a text that give away an answer of another puzzle.
fn given_away_by(text: Str) -> List<Text> {
  var finder = Finder()
  finder.protect("p", with_clues([("", "får"), ("", "god jul"), ("", "en"), ("", "idé")]))
  finder.search_text(text, Mention { puzzle: "q", at: none })
  finder.answers().map(found => copy found.words)
}

expect given_away_by("Ett FÅR, en ko") == ["FÅR"]
expect given_away_by("”Fa\u{30A}r!”") == ["FÅR"]
expect given_away_by("Önskar god  jul") == ["GODJUL"]
expect given_away_by("En ljus idé") == ["IDE"]
expect given_away_by("Far på fårskinn") == []
expect given_away_by("God grüß jul") == []
expect given_away_by("") == []

test "a clue gives away another puzzle's answer, and not its own" {
  (p, q) =
    (with_clues([("Slug räv", "räv"), ("Bräker", "get")]), with_clues([("Get på get", "ko")]))
  var finder = Finder()
  for (id, draft) in [("p", p), ("q", q)] { finder.protect(id, draft) }
  for (id, draft) in [("p", p), ("q", q)] { finder.search_puzzle(id, draft) }
  expect finder.answers() == [
    Giveaway {
      words: "GET",
      gives_away: ["p"],
      printed_in: [Mention { puzzle: "q", at: at(1, 1), times: 2 }],
    },
  ]
}

test "a prize phrase is given away even by its own puzzle's title or caption" {
  var draft = Draft { ..prize_boat(), title: "Gröt är gott" }, finder = Finder()
  draft.pictures[0].caption = "Gröt är ..."
  finder.protect("p", draft)
  finder.search_puzzle("p", draft)

  printed_in: List<Mention> = [Mention { puzzle: "p", at: none, times: 2 }]
  expect finder.prize_phrases() == [Giveaway { words: "GRÖTÄR", gives_away: ["p"], printed_in }]
}

// Soft hyphens are common in clues, whose squares are narrow.
test "a character that isn't printed neither hides a giveaway nor makes one" (pick: u16) {
  unprinted = characters_with("Default_Ignorable_Code_Point")
  extra = each('\u{AD}', unprinted[pick % unprinted.size])
  text = each("Ett FÅR, en ko", "Fa\u{30A}r", "Önskar god jul", "Far på fårskinn", "Bergsfår")
  for (i, _) in unicode.char_indices(text) {
    expect given_away_by("{text[..i]}{extra}{text[i..]}") == given_away_by(text)
  }
}

// What each character counts as. This builds letters up from A to Z, where the code takes them
// apart.
fn readings() -> Map<Char, Text> {
  var found = Map<Char, Text>()
  for plain in "abcdefghijklmnopqrstuvwxyz".chars {
    capital = unicode.upper_char(plain)
    var letters: List<Char> = [plain, capital]
    while letters.pop() is some(letter) {
      found[letter] = "{capital}"
      for point in 0x300..0x370 {
        accent = Char.of(u32(point)) else panic("that's a character")
        if unicode.compose_chars(letter, accent) is some(composed) { letters.push(composed) }
      }
    }
  }

  for letter in "åäöÅÄÖ".chars { found[letter] = "{unicode.upper_char(letter)}" }

  // The last two are the signs for kelvins and ångströms, which Unicode takes for K and Å.
  others = "\u{FB00}\u{FB01}\u{FB02}\u{FB03}\u{FB04}\u{FB05}\u{FB06}\u{212A}\u{212B}".char_list()
  for i, letters in ["FF", "FI", "FL", "FFI", "FFL", "ST", "ST", "K", "Å"] {
    found[others[i]] = letters
  }

  found
}

test "every letter that has a case gives away just the words that it's read as" {
  (read_as, is_in_parts) = (readings(), each(false, true))
  var protecting = Finder()
  for letters in Set.of(read_as.values() + ["AE", "OE", "SS", "IJ"]) {
    protecting.protect(letters, with_clues([("", "ab{letters}cd")]))
  }

  for character in characters_with("Cased").filter(it => unicode.is_letter(it)) {
    var finder = copy protecting
    typed = if is_in_parts { unicode.nfd("{character}") } else { "{character}" }
    finder.search_text("Ab{typed}cd", Mention { puzzle: none, at: none })
    found = finder.answers().map(giveaway => copy giveaway.gives_away[0]).join(" ")
    expect (character, found) == (character, read_as.get(character) else "")
  }
}

// The puzzles whose prize phrases a solution gives away.
fn prizes_shown_by(solution: Draft) -> List<Text> {
  var finder = Finder()
  finder.protect("p", prize_boat())
  finder.search_solution("q", solution, "Nr 1")
  finder.prize_phrases().flat_map(found => found.gives_away)
}

test "a copy's solution gives a prize away, with no numbers of its own and an answer changed" {
  expect prizes_shown_by(boat()) == ["p"]

  var changed = boat()
  changed.clues[2].answer = "låt"
  expect prizes_shown_by(changed) == ["p"]

  // The Ö is in a numbered square.
  changed.clues[5].answer = "av"
  expect prizes_shown_by(changed) == []
}

// One can be in an issue if it was placed by an older build, or before the clock was set back.
test "a moved copy's solution gives a prize away" {
  expect prizes_shown_by(padded(boat(), top: 1)) == ["p"]
}

test "any answer of a solution gives away the prize that it spells, as a clue would" (
  drawn: Sketch,
) {
  solution = Draft { ..drawn.finished().draft(), title: "2", prize: [] }
  for clue in solution.clues {
    // Its numbered squares are below any sketch's.
    var solved = Finder()
    solved.protect("p", padded(prize_row(clue.answer), top: 6))
    var clued = copy solved
    solved.search_solution("q", solution, "1")
    clued.search_text(clue.answer, Mention { puzzle: "q", at: none })

    expect solved.prize_phrases().map(found => copy found.words) == [clue.answer]
    expect clued.prize_phrases() == solved.prize_phrases()
    expect clued.answers().is_empty() == (clue.answer.char_count() < 3)
    expect solved.answers() == clued.answers()
  }
}

test "an image's name gives nothing away, since it isn't printed" {
  name = each("grot-ar", "1_grotar", "grotarna", "sate", "ger")
  var draft = boat(), finder = Finder()
  draft.pictures[0].image = name
  finder.protect("p", prize_boat())
  finder.search_puzzle("q", draft)
  expect finder.prize_phrases() == [] and finder.answers() == []
}

test "an answer can be in the puzzles of 200,000 open contests" {
  var finder = Finder()
  draft = with_clues([("", "åra"), ("", "åra")])
  for number in 100_000..300_000 { finder.protect("{number}", draft) }
  finder.search_text("En åra", Mention { puzzle: none, at: none })
  expect finder.answers().map(found => found.gives_away.size) == [200_000]
}
