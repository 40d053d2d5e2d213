// What routes ask of the stored issues, contests and images.
part of state

// Returns the id of the issue that a puzzle is in.
pub fn State.issue_with(self, puzzle: Str) -> Text? {
  claim every id: Text {
    (result == id)
      == (@issues.row(id) is some(issue)
        and any placement in issue.puzzles { placement.puzzle == puzzle })
  }

  (id, _) = try @issues.find(it => it.puzzle, puzzle)
  id
}

// Returns the id of the issue that a puzzle's solution is in.
pub fn State.issue_with_solution(self, puzzle: Str) -> Text? {
  (id, _) = try @issues.find(it => it.solution, puzzle)
  id
}

pub fn State.is_solution_released(self, puzzle: Str) -> Bool {
  @issues.find(it => it.solution, puzzle) is some((_, issue)) and issue.is_released()
}

// Returns none unless the puzzle has a prize, and its issue is released.
pub fn State.contest(self, puzzle: Str) -> Contest? {
  claim if result is some(contest) {
    contest.puzzle == puzzle
      and @issues.row(contest.issue) is some(issue)
      and issue.released_at is some(released)
      and any placement in issue.puzzles {
        placement.puzzle == puzzle
          and placement.entry_days is some(days)
          and contest.closes_at == released + 24h * days
      }
  }

  (id, issue) = try @issues.find(it => it.puzzle, puzzle)
  placement = issue.placement(puzzle) else panic("the index found the puzzle there")
  Contest { puzzle, issue: id, closes_at: try issue.closing_time(placement, try issue.released_at) }
}

// The deadline alone isn't enough, since the clock can be set back.
pub fn State.takes_entries(self, contest: Contest, now: Moment) -> Bool {
  now < contest.closes_at
    and not @winners.has(contest.puzzle)
    and not @is_solution_released(contest.puzzle)
}

// Where the index has a contest's right entries. This panics if the puzzle has no prize, and so do
// the two functions below.
fn right_key(puzzle: Str, draft: Draft) -> PhraseKey {
  letters =
    crossword.check(draft).prize_letters() else panic("a contest's puzzle has a prize phrase")
  (puzzle, sha256.sha256(letters))
}

pub fn State.count_right(self, puzzle: Str, draft: Draft) -> Int {
  @entries.count_by(it => it.phrase, right_key(puzzle, draft))
}

pub fn State.right_readers(self, puzzle: Str, draft: Draft) -> List<Text> {
  @entries
    .all_with_key(it => it.phrase, right_key(puzzle, draft))
    .keys()
    .map(((_, reader)) => copy reader)
}

// Returns the names that a puzzle's draft uses, and that have no image yet.
pub fn State.missing_images(self, puzzle: Str, draft: Draft) -> List<Text> {
  var missing = List<Text>()
  for picture in draft.pictures {
    if picture.image is some(name) and not @images.has((puzzle, name)) { missing.push_unique(name) }
  }

  missing
}

// Adds up the images of a setter's puzzles that haven't been released.
pub fn State.unreleased_image_bytes(self, setter: Str) -> Int {
  @puzzles.all_with_key(it => it.setter, setter).keys().sum(puzzle => {
    is_released = @issues.find(it => it.puzzle, puzzle) is some((_, issue)) and issue.is_released()
    if is_released { 0 } else { @images.sum_by(it => it.puzzle, puzzle) }
  })
}

// Says what stops `issue` from printing a solution.
pub fn State.hold(self, issue: Issue, solution: Solution, now: Moment) -> Hold? {
  source = @issues.get(solution.issue) else panic("a solution's issue exists")
  placement = source.placement(solution.puzzle) else panic("a solution's puzzle is in its issue")
  issue.hold(source, placement, now)
}
