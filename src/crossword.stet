// Fills a draft's grid with its answers, and finds what's wrong with it.
import ./alphabet { Letter }
import ./draft { Clue, Draft, Prize, PrizeWord }
import ./grid { Grid, Square, Step }
import ./layout
import ./problem { Problem }
import ./reading

// A clue's answer, and the squares that its arrow leads through.
pub data TracedAnswer { clue: Clue, path: List<Step>, letters: List<Letter> }

fn TracedAnswer.fits(self) -> Bool { @path.size == @letters.size }

spec fn TracedAnswer.covers(self, square: Square) -> Bool {
  any step in @path { step.square == square }
}

fn trace_answer(grid: Grid, clue: Clue) -> TracedAnswer {
  claim result.clue == clue and result.letters == clue.letters()
  claim grid.leads_along(clue.at, clue.arrow, result.path)

  TracedAnswer { clue, path: grid.trace(clue.at, clue.arrow), letters: clue.letters() }
}

// For each square that an arrow leads through, the different letters that answers put there.
type Marks = Map<Square, List<Letter>>

spec fn has_mark(marks: Marks, square: Square, letter: Letter) -> Bool {
  marks.get(square) is some(letters) and letters.has(letter)
}

// An answer of the wrong length leaves no letters, or one slip would spoil all of its crossings.
fn mark(answers: [TracedAnswer]) -> Marks {
  claim every square, _ in result {
    any answer in answers { answer.covers(square) }
  }

  claim every answer in answers {
    if answer.fits() {
      every i in 0..answer.path.size { has_mark(result, answer.path[i].square, answer.letters[i]) }
    }
  }

  var marks = Marks()
  for answer in answers {
    for i, step in answer.path {
      edit letters = marks.get_or_insert(step.square, [])
      if answer.fits() { letters.push_unique(answer.letters[i]) }
    }
  }

  marks
}

// A draft with its answers filled in. Only `check` makes one.
pub type Crossword {
  pub readonly grid: Grid,
  pub readonly answers: List<TracedAnswer>,
  pub readonly problems: List<Problem>,
  marks: Marks,
  pub readonly prize: Prize,
}

pub fn Crossword.is_sound(self) -> Bool { @problems.is_empty() }

// Returns none unless the answers agree on one letter for the square.
pub fn Crossword.letter_at(self, square: Square) -> Letter? {
  if @marks.get(square) is some([letter]) { letter } else { none }
}

pub fn Crossword.filled_squares(self) -> List<Square> {
  claim every square: Square { result.has(square) == (@letter_at(square) is not none) }

  @marks.keys().filter(square => @letter_at(square) is not none)
}

pub fn Crossword.filled_rows(self) -> List<Text> { @grid.draw(square => @letter_at(square)) }

// Returns none unless each of the squares has a letter.
fn Crossword.word_at(self, squares: [Square]) -> List<Letter>? {
  claim (result is none) == squares.any(square => @letter_at(square) is none)
  claim if result is some(word) {
    word.size == squares.size and every i in 0..word.size { @letter_at(squares[i]) == word[i] }
  }

  var word = List<Letter>()
  for square in squares { word.push(try @letter_at(square)) }
  word
}

pub spec fn Crossword.shown_at(self, square: Square) -> Char {
  if @letter_at(square) is some(letter) { Char(letter) } else { '.' }
}

spec fn Crossword.letters_in(self, squares: [Square]) -> [Char] {
  squares.map(square => @shown_at(square))
}

// What each word's squares hold, in order, with a space between one word and the next.
spec fn Crossword.phrase_in(self, words: [PrizeWord]) -> [Char] {
  last = words.last() else return []
  if words.size == 1 { return @letters_in(last) }
  @phrase_in(words[..words.size - 1]) + [' '] + @letters_in(last)
}

// Returns none if there's no prize, or one of its squares has no letter yet.
pub fn Crossword.prize_phrase(self) -> Text? {
  claim (result is not none)
    == (@prize.size > 0 and every word in @prize {
      every square in word { @letter_at(square) is not none }
    })

  claim if result is some(phrase) { phrase.char_list() == @phrase_in(@prize) }

  if @prize.is_empty() { return none }
  var phrase = ""
  for i, squares in @prize {
    // The words so far have been read out.
    invariant phrase.char_list() == @phrase_in(@prize[..i])

    if i > 0 { phrase.push_char(' ') }
    word = alphabet.text_of(try @word_at(squares))
    prove word.char_list() == @letters_in(squares)
    phrase.add(word)
  }

  phrase
}

// The prize phrase without its spaces, which is how an entry or a giveaway spells it.
pub fn Crossword.prize_letters(self) -> Text? { (try @prize_phrase()).replace(" ", "") }

// Whether the filled grid reads as the answer, from its first square to its last.
spec fn Crossword.spells(self, answer: TracedAnswer) -> Bool {
  answer.path.size == answer.letters.size
    and every i in 0..answer.path.size { @letter_at(answer.path[i].square) == answer.letters[i] }
}

pub fn check(draft: Draft) -> Crossword {
  claim identical(result.grid, draft.grid()) and result.prize == draft.prize

  // Each clue's answer is traced along its arrow.
  claim result.answers.size == draft.clues.size
  claim every i in 0..draft.clues.size { result.answers[i].clue == draft.clues[i] }
  claim every answer in result.answers {
    answer.letters == answer.clue.letters()
      and result.grid.leads_along(answer.clue.at, answer.clue.arrow, answer.path)
  }

  // The letter squares and the paths are those that a reader finds in the draft.
  claim every square: Square {
    result.grid.is_letter(square) == reading.holds_letter(draft, square.row, square.column)
  }

  claim every answer in result.answers { reading.is_path(draft, answer.clue, answer.path) }

  // No square of a sound draft has turns that point different ways.
  claim if result.is_sound() {
    every a in draft.turns {
      every b in draft.turns { a.at != b.at or a.direction == b.direction }
    }
  }

  // Every letter square belongs to a clued answer.
  claim every square: Square {
    if result.is_sound() and result.grid.is_letter(square) {
      any answer in result.answers { answer.covers(square) }
    }
  }

  claim if result.is_sound() { reading.has_legible_clues(draft) }

  // Every answer can be read in the one grid, so crossings agree.
  claim if result.is_sound() {
    every answer in result.answers { result.spells(answer) }
  }

  // A sound draft has a letter in every letter square, and so in each of its prize phrase's.
  claim every square: Square {
    if result.is_sound() {
      (result.letter_at(square) is not none) == result.grid.is_letter(square)
    }
  }

  claim if result.is_sound() {
    every word in draft.prize {
      every square in word { result.letter_at(square) is not none }
    }
  }

  grid = draft.grid()
  answers = draft.clues.map(clue => trace_answer(grid, clue))
  prove every answer in answers { reading.is_path(draft, answer.clue, answer.path) } by {
    reading.traced_is_path(draft, grid, answer.clue, answer.path)
  }

  marks = mark(answers)
  problems = layout.problems(draft, grid)
    + wrong_lengths(answers)
    + unclued_squares(grid, marks)
    + bad_crossings(marks)
  crossword = Crossword { grid, answers, problems, marks, prize: draft.prize }
  prove every square: Square {
    if crossword.is_sound() and crossword.grid.is_letter(square) {
      crossword.letter_at(square) is not none
    }
  }

  crossword
}

fn wrong_lengths(answers: [TracedAnswer]) -> List<Problem> {
  claim result.is_empty() == every answer in answers { answer.fits() }

  answers.filter(answer => not answer.fits()).map(answer => Problem {
    at: answer.clue.at,
    fault: :wrong_length(answer.clue.arrow, answer.path.size, answer.letters.size),
  })
}

fn unclued_squares(grid: Grid, marks: Marks) -> List<Problem> {
  claim every square: Square {
    if result.is_empty() and grid.is_letter(square) { marks.has(square) }
  }

  unclued = grid.squares().filter(square => grid.is_letter(square) and not marks.has(square))
  unclued.map(at => Problem { at, fault: :unclued })
}

fn bad_crossings(marks: Marks) -> List<Problem> {
  claim if result.is_empty() {
    every _, letters in marks { letters.size <= 1 }
  }

  var problems = List<Problem>()
  for at, letters in marks {
    if letters.size > 1 { problems.push(Problem { at, fault: :crossing(letters) }) }
  }

  problems
}

// The prize phrase's first letter is the one in square number 1, and so on to the last.
pub proof fn phrase_is_numbered_squares(draft: Draft) {
  claim if check(draft).prize_phrase() is some(phrase) {
    phrase.char_list().filter(character => character != ' ')
      == check(draft).letters_in(draft.numbered_squares())
  }

  phrase_without_spaces(check(draft), draft.prize)
}

proof fn phrase_without_spaces(crossword: Crossword, words: [PrizeWord]) {
  claim crossword.phrase_in(words).filter(character => character != ' ')
    == crossword.letters_in(words.flat_map(word => word))

  if words.last() is some(last) {
    earlier = words[..words.size - 1]
    phrase_without_spaces(crossword, earlier)
    prove every character in crossword.letters_in(last) { character != ' ' }
    prove crossword.letters_in(last).filter(character => character != ' ')
      == crossword.letters_in(last)
    prove crossword.letters_in(words.flat_map(word => word))
      == crossword.letters_in(earlier.flat_map(word => word)) + crossword.letters_in(last)
  }
}
