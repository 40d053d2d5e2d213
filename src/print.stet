// A puzzle as subscribers get it: first blank, and later solved.
import json { Json }
import ./crossword
import ./draft { Draft, Picture, Turn }
import ./grid { Arrow, Square }

pub data PrintedClue { at: Square, arrow: Arrow, text: Text }
pub data NumberedSquare { number: Int, at: Square }

pub data Blank {
  title: Text,
  grid: List<Text>,
  clues: List<PrintedClue>,
  pictures: List<Picture>,
  turns: List<Turn>,
  numbered_squares: List<NumberedSquare>,
  prize_word_lengths: List<Int>,
}

pub Blank is Json

pub fn blank(draft: Draft) -> Blank {
  squares = draft.numbered_squares()
  Blank {
    title: draft.title,
    grid: draft.grid().draw(_ => none),
    clues: draft.clues.map(clue => PrintedClue { at: clue.at, arrow: clue.arrow, text: clue.text }),
    pictures: draft.pictures,
    turns: draft.turns,
    numbered_squares: List.filled_by(squares.size, i => NumberedSquare {
      number: i + 1,
      at: squares[i],
    }),
    prize_word_lengths: draft.prize.map(word => word.size),
  }
}

pub data Solved { title: Text, grid: List<Text>, prize_phrase: Text? }
pub Solved is Json

pub fn solved(draft: Draft) -> Solved {
  filled = crossword.check(draft)
  Solved { title: draft.title, grid: filled.filled_rows(), prize_phrase: filled.prize_phrase() }
}
