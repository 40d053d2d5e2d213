// Finds where an issue's texts spell out something that readers are still trying to work out.
import json { Json }
import unicode
import ./alphabet { Letter }
import ./copies { GridHash }
import ./crossword { Crossword }
import ./draft { Draft }
import ./grid { Square }
import ./wording

// Shorter answers, such as EN and PÅ, are words in too many clues to tell a reader anything.
const min_answer_letters = 3

// Where some words are first printed in one puzzle, and how many times in all. Listing every time
// could take more room than the issue does. A title or a solution has no square, and the issue's
// own title has no puzzle either.
pub data Mention { puzzle: Text?, at: Square?, times: Int = 1 }

// `words` are spelled as in the grid, and `gives_away` lists the puzzles that they're a part of.
pub data Giveaway { words: Text, gives_away: List<Text>, printed_in: List<Mention> }
pub Giveaway is Json

// The puzzles that have some words as an answer or as their prize phrase, and where they're
// printed.
data Secret { answer_in: List<Text> = [], prize_of: List<Text> = [], mentions: List<Mention> = [] }

// Each puzzle's texts are searched together, so if it has a mention already, that's the last one.
fn Secret.note(edit self, mention: Mention) {
  if edit @mentions.last() is some(last) and last.puzzle == mention.puzzle {
    last.times += 1
  } else {
    @mentions.push(mention)
  }
}

// A prize phrase's letters, its grid's hash, and the letter that each of its numbered squares has.
data PrizeGrid { letters: Text, hash: GridHash, numbered: List<(Square, Letter)> }

fn PrizeGrid.is_solved_by(self, solution: Crossword, its_hash: GridHash) -> Bool {
  @hash == its_hash or @numbered.all(((square, letter)) => solution.letter_at(square) == letter)
}

// Give it all of the puzzles to protect first, and then the texts to search.
pub type Finder {
  secrets: Map<Text, Secret> = Map(),
  longest_bytes: Int = 0,
  prize_grids: List<PrizeGrid> = [],
}

pub fn Finder.new() -> Finder { Finder {} }

pub fn Finder.protects_nothing(self) -> Bool { @secrets.is_empty() }

fn Finder.secret(edit self, words: Str) -> edit Secret {
  @longest_bytes = max(@longest_bytes, words.size)
  @secrets.get_or_insert(words, Secret {})
}

// Protects a puzzle's answers, and its prize phrase if it has one.
pub fn Finder.protect(edit self, puzzle: Str, draft: Draft) {
  for answer in Set.of(draft.answers(min_answer_letters)) { @secret(answer).answer_in.push(puzzle) }
  @protect_prize(puzzle, draft)
}

pub fn Finder.protect_prize(edit self, puzzle: Str, draft: Draft) {
  if not draft.has_prize() { return }

  filled = crossword.check(draft)
  letters = filled.prize_letters() else return
  @secret(letters).prize_of.push(puzzle)
  numbered = draft.numbered_squares().map(square => {
    (square, filled.letter_at(square) else panic("a phrase's squares have letters"))
  })

  @prize_grids.push(PrizeGrid { letters, hash: copies.hash_of(filled), numbered })
}

// How a reader would write a composed word in the grid, or none if it has a letter such as Ø.
fn as_in_grid(word: Str) -> Text? {
  var letters = ""
  for character in word.chars {
    if alphabet.letter_of(character) is some(letter) {
      letters.push_char(letter)
    } else if is_ligature(character) {
      letters.add(unicode.nfkd("{character}").upper_ascii())
    } else {
      unaccented = unicode.nfd("{character}").char_list()[0]
      letters.push_char(try alphabet.letter_of(unaccented))
    }
  }

  letters
}

fn is_ligature(character: Char) -> Bool { character is '\u{FB00}'..='\u{FB06}' }

// A text's words as a grid would spell them, with none for a word that has a foreign letter.
fn words_of(text: Str) -> List<Text?> {
  composed = unicode.nfc(wording.as_printed(text))
  words = unicode.split_where(composed, character => not unicode.is_letter(character))
  words.filter(word => not word.is_empty()).map(word => as_in_grid(word))
}

// A grid has no spaces, so any run of whole words may spell something.
fn visit_runs(text: Str, max_bytes: Int, visit: fn(Str)) {
  words = words_of(text)
  for first in 0..words.size {
    var run = ""
    for word in words[first..] {
      run.add(word else break)
      if run.size > max_bytes { break }
      visit(run)
    }
  }
}

pub fn Finder.search_text(edit self, text: Str, mention: Mention) {
  visit_runs(text, @longest_bytes, run => {
    if edit @secrets.get(run) is some(secret) { secret.note(mention) }
  })
}

pub fn Finder.search_puzzle(edit self, puzzle: Str, draft: Draft) {
  @search_text(draft.title, Mention { puzzle, at: none })
  for clue in draft.clues { @search_text(clue.text, Mention { puzzle, at: clue.at }) }
  for picture in draft.pictures {
    @search_text(picture.caption, Mention { puzzle, at: picture.at })
  }
}

// A solution is printed without its clues, under the title of the issue that had its puzzle.
pub fn Finder.search_solution(edit self, puzzle: Str, draft: Draft, issue_title: Str) {
  (filled, mention) = (crossword.check(draft), Mention { puzzle, at: none })
  @search_text(issue_title, mention)
  @search_text(draft.title, mention)
  if filled.prize_phrase() is some(phrase) { @search_text(phrase, mention) }

  // Its grid may have a prize phrase of any length as an answer, or be a copy of the contest's own.
  answers = Set.of(draft.answers(min_letters: 1))
  hash = copies.hash_of(filled)
  shown =
    @prize_grids.filter(prize => answers.has(prize.letters) or prize.is_solved_by(filled, hash))
  for letters in Set.of(shown.map(prize => prize.letters)) { @secret(letters).note(mention) }
}

// A prize phrase mustn't be printed anywhere, even in its own puzzle.
pub fn Finder.prize_phrases(self) -> List<Giveaway> {
  @secrets.filter_map((words, secret) => giveaway(words, secret.prize_of, secret.mentions))
}

// What a puzzle says about its own answers is its setter's business.
pub fn Finder.answers(self) -> List<Giveaway> {
  @secrets.filter_map((words, secret) => {
    puzzles =
      secret.answer_in.filter(puzzle => secret.mentions.any(mention => mention.puzzle != puzzle))
    mentions = secret.mentions.filter(mention => puzzles.any(puzzle => mention.puzzle != puzzle))
    giveaway(words, puzzles, mentions)
  })
}

fn giveaway(words: Str, puzzles: [Text], mentions: [Mention]) -> Giveaway? {
  if puzzles.is_empty() or mentions.is_empty() { return none }
  Giveaway { words, gives_away: puzzles, printed_in: mentions }
}
