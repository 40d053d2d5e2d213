// Finds the answers of an issue that readers meet twice within a short time.
import json { Json }
import ./draft { Draft }

// Issues that are this close are compared, whichever comes first.
const recent = 24h * 90

// Every Swedish crossword has the same few answers of one letter.
const min_letters = 2

pub fn is_recent(a: Moment, b: Moment) -> Bool { a - b <= recent and b - a <= recent }

// `times` counts an answer's uses in this issue, and `puzzles` are the ones that have it.
pub data Repeat {
  answer: Text,
  times: Int = 0,
  puzzles: List<Text> = [],
  other_issues: List<Text> = [],
}

pub Repeat is Json

// Give it all of the issue's own puzzles first, and then those of one recent issue at a time.
pub type Finder { uses: Map<Text, Repeat> = Map() }

pub fn Finder.new() -> Finder { Finder {} }

pub fn Finder.add_own(edit self, puzzle: Str, draft: Draft) {
  for answer in draft.answers(min_letters) {
    edit repeat = @uses.get_or_insert(answer, Repeat { answer })
    repeat.times += 1
    repeat.puzzles.push_unique(puzzle)
  }
}

pub fn Finder.add_recent(edit self, issue: Str, draft: Draft) {
  for answer in draft.answers(min_letters) {
    edit repeat = @uses.get(answer) else continue
    if repeat.other_issues.last() != issue { repeat.other_issues.push(issue) }
  }
}

// The longest answers come first, since readers are likeliest to notice those.
pub fn Finder.found(self) -> List<Repeat> {
  repeats = @uses.values().filter(repeat => repeat.times > 1 or not repeat.other_issues.is_empty())
  repeats.sorted_by(repeat => -repeat.answer.char_count())
}
