fn spelled(typed: Str) -> Text? { spell(typed).map(letters => text_of(letters)) }

expect spelled("abcdefghijklmnopqrstuvwxyzåäö") == "ABCDEFGHIJKLMNOPQRSTUVWXYZÅÄÖ"
expect spelled("God jul") == "GODJUL"
expect spelled("tv-idé") == "TVIDE"

test "Å, Ä and Ö take one square each, however they were typed" {
  typed = each("ÅÄÖ", "åäö", "A\u{30A}A\u{308}O\u{308}", "a\u{30A}a\u{308}o\u{308}", "\u{212B}ÄÖ")
  expect spell(typed)?.size == 3 and spelled(typed) == "ÅÄÖ"
}

test "other characters are refused, and never changed into a letter" {
  expect spell(each("ø", "Æ", "ü", "ß", "ı", "A1", "A.", "\u{30A}", "A \u{30A}", "Å\u{301}"))
    is none
}

test "letters read back as they were written" (letters: List<Letter>) {
  expect spell(text_of(letters)) == letters
}

type Typing = capital | small | capital_and_mark | small_and_mark | before_space | before_hyphen

fn with_separate_mark(letter: Letter) -> Text {
  match letter {
    'Å' => "A\u{30A}"
    'Ä' => "A\u{308}"
    'Ö' => "O\u{308}"
    'E' => "E\u{301}"
    else => "{letter}"
  }
}

// The claims leave it to `unicode.nfc` to join each ring or pair of dots to the right letter.
test "a whole answer has the same letters however each is typed" (keys: List<(Letter, Typing)>) {
  typed = keys.map(((letter, typing)) => match typing {
    :capital => "{letter}"
    :small => unicode.lower("{letter}")
    :capital_and_mark => with_separate_mark(letter)
    :small_and_mark => with_separate_mark(letter).lower_ascii()
    :before_space => "{letter} "
    :before_hyphen => "{letter}-"
  })

  expect spell(typed.join("")) == keys.map(key => key.0)
}
