// A puzzle as subscribers get it: first blank, and later solved.
import json { Json }
import ./alphabet { Letter }
import ./crossword
import ./draft { Clue, Draft, Picture, Turn }
import ./grid { Arrow, drawn_at, Ordinal, Square, Step }
import ./reading

pub data PrintedClue { at: Square, arrow: Arrow, text: Text }
pub data NumberedSquare { number: Int, at: Square }

// `image` is the picture's position, counted from 1. The setter's name for it may be the answer.
pub data PrintedPicture { at: Square, rows: Ordinal, columns: Ordinal, caption: Text, image: Text? }

fn printed_picture(picture: Picture, position: Int) -> PrintedPicture {
  Picture { at, rows, columns, caption, image } = picture
  PrintedPicture { at, rows, columns, caption, image: image.map(_ => "{position}") }
}

pub data Blank {
  title: Text,
  grid: List<Text>,
  clues: List<PrintedClue>,
  pictures: List<PrintedPicture>,
  turns: List<Turn>,
  numbered_squares: List<NumberedSquare>,
  prize_word_lengths: List<Int>,
}

pub Blank is Json

spec fn has_size_of(draft: Draft, drawing: [Text]) -> Bool {
  drawing.size == draft.rows and every line in drawing { line.char_list().size == draft.columns }
}

pub fn blank(draft: Draft) -> Blank {
  // The grid has the draft's layout, and not one letter.
  claim has_size_of(draft, result.grid)
  claim every square: Square {
    if reading.has_square(draft, square.row, square.column) {
      drawn_at(result.grid, square) == reading.symbol(draft, square.row, square.column)
    }
  }

  // Readers get all that they need to solve it.
  claim result.title == draft.title
  claim result.turns == draft.turns
  claim result.pictures.size == draft.pictures.size and every i, picture in draft.pictures {
    result.pictures[i] == PrintedPicture {
      at: picture.at,
      rows: picture.rows,
      columns: picture.columns,
      caption: picture.caption,
      image: if picture.image is none { none } else { "{i + 1}" },
    }
  }

  claim result.clues.size == draft.clues.size and every i, clue in draft.clues {
    result.clues[i] == PrintedClue { at: clue.at, arrow: clue.arrow, text: clue.text }
  }

  claim result.numbered_squares.map(square => square.at) == draft.prize.flat_map(word => word)
  claim every i, square in result.numbered_squares { square.number == i + 1 }
  claim result.prize_word_lengths == draft.prize.map(word => word.size)

  squares = draft.numbered_squares()
  Blank {
    title: draft.title,
    grid: draft.grid().draw(_ => none),
    clues: draft.clues.map(clue => PrintedClue { at: clue.at, arrow: clue.arrow, text: clue.text }),
    pictures: List.filled_by(draft.pictures.size, i => printed_picture(draft.pictures[i], i + 1)),
    turns: draft.turns,
    numbered_squares: List.filled_by(squares.size, i => NumberedSquare {
      number: i + 1,
      at: squares[i],
    }),
    prize_word_lengths: draft.prize.map(word => word.size),
  }
}

pub spec fn differ_only_in_answers(a: Draft, b: Draft) -> Bool {
  Draft { ..a, clues: b.clues } == b
    and a.clues.size == b.clues.size
    and every i, clue in a.clues { Clue { ..clue, answer: b.clues[i].answer } == b.clues[i] }
}

pub proof fn blank_is_free_of_answers(a: Draft, b: Draft) {
  require differ_only_in_answers(a, b)
  claim blank(a) == blank(b)

  prove a.clues.map(clue => clue.at) == b.clues.map(clue => clue.at)
}

pub spec fn differ_only_in_image_names(a: Draft, b: Draft) -> Bool {
  Draft { ..a, pictures: b.pictures } == b
    and a.pictures.size == b.pictures.size
    and every i, picture in a.pictures {
      Picture { ..picture, image: b.pictures[i].image } == b.pictures[i]
        and (picture.image is none) == (b.pictures[i].image is none)
    }
}

pub proof fn blank_is_free_of_image_names(a: Draft, b: Draft) {
  require differ_only_in_image_names(a, b)
  claim blank(a) == blank(b)
}

pub data Solved { title: Text, grid: List<Text>, prize_phrase: Text? }
pub Solved is Json

pub fn solved(draft: Draft) -> Solved {
  claim result.title == draft.title and has_size_of(draft, result.grid)
  claim result.prize_phrase == crossword.check(draft).prize_phrase()

  // It's the blank, with the checked letters in its letter squares.
  claim every square: Square {
    if reading.holds_letter(draft, square.row, square.column) {
      drawn_at(result.grid, square) == crossword.check(draft).shown_at(square)
    } else if reading.has_square(draft, square.row, square.column) {
      drawn_at(result.grid, square) == reading.symbol(draft, square.row, square.column)
    }
  }

  filled = crossword.check(draft)
  Solved { title: draft.title, grid: filled.filled_rows(), prize_phrase: filled.prize_phrase() }
}

// A reader who follows any clue's arrow in the printed solution finds the setter's answer.
pub proof fn answers_read_back(draft: Draft) {
  require crossword.check(draft).is_sound()
  claim every i, clue in draft.clues {
    reads_answer(draft, solved(draft).grid, clue, crossword.check(draft).answers[i].path)
  }
}

spec fn reads_answer(draft: Draft, drawing: [Text], clue: Clue, path: [Step]) -> Bool {
  typed = alphabet.written(clue.answer)
  reading.is_path(draft, clue, path) and path.size == typed.size and every i, step in path {
    drawn_at(drawing, step.square) is some(drawn)
      and Letter.of(drawn) is some(letter)
      and alphabet.stands_for(typed[i], letter)
  }
}

// A reader who copies the blank's numbered squares out of the solution gets the printed phrase.
pub proof fn phrase_reads_back(draft: Draft) {
  require crossword.check(draft).is_sound()
  claim (solved(draft).prize_phrase is not none) == (draft.prize.size > 0)

  // `has_prize` decides whether a puzzle needs a contest.
  claim (solved(draft).prize_phrase is not none) == draft.has_prize()

  claim if solved(draft).prize_phrase is some(phrase) {
    phrase.char_list().filter(character => character != ' ')
      == copied_out(solved(draft).grid, blank(draft).numbered_squares)
  }

  crossword.phrase_is_numbered_squares(draft)
}

spec fn copied_out(drawing: [Text], squares: [NumberedSquare]) -> [Char] {
  squares.map(square => drawn_at(drawing, square.at) else '.')
}
