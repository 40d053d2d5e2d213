fn spelled(typed: Str) -> Text? { spell(typed).map(letters => text_of(letters)) }

expect spelled("abcdefghijklmnopqrstuvwxyzåäö") == "ABCDEFGHIJKLMNOPQRSTUVWXYZÅÄÖ"
expect spelled("God jul") == "GODJUL"
expect spelled("tv-idé") == "TVIDE"

test "Å, Ä and Ö take one square each, however they were typed" {
  typed = each("ÅÄÖ", "åäö", "A\u{30A}A\u{308}O\u{308}", "a\u{30A}a\u{308}o\u{308}", "\u{212B}ÄÖ")
  expect spell(typed)?.size == 3 and spelled(typed) == "ÅÄÖ"
}

test "other characters are refused, and never changed into a letter" {
  expect spell(each("ø", "Æ", "ü", "ß", "ı", "A1", "A.", "\u{30A}", "A \u{30A}", "Å\u{301}"))
    is none
}

test "letters read back as they were written" (letters: List<Letter>) {
  expect spell(text_of(letters)) == letters
}
