// The search for a puzzle's copies, and the proof that it misses none.
part of state

pub data PlacedCopy { puzzle: Text, issue: Text }

// Finds a copy that keeps a puzzle out of every issue, since the solution of one of the two would
// give away the other's contest.
pub fn State.clashing_copy(self, puzzle: Str, draft: Draft, now: Moment) -> PlacedCopy? {
  // If it finds none, any placed copy has no prize or a closed contest, and this puzzle has no
  // prize.
  claim every other: Text, down: Int, right: Int {
    if result is none
        and other != puzzle
        and @puzzles.row(other) is some(stored)
        and stored.read(private_rows.read_as(stored.owner)) is some(its_draft)
        and copies.hash_of(crossword.check(its_draft)) returns _  // as it did for the index
        and copies.slides_onto(crossword.check(its_draft), crossword.check(draft), down, right)
        and @issue_with(other) is some(issue) {
      not draft.has_prize()
        and (not its_draft.has_prize() or @is_contest_over(Solution { issue, puzzle: other }, now))
    }
  }

  filled = crossword.check(draft)
  hash = copies.hash_of(filled)
  prove every moved: Crossword, down: Int, right: Int {
    if copies.hash_of(moved) returns its_hash and copies.slides_onto(moved, filled, down, right) {
      its_hash == hash
    }
  } by {
    copies.copies_hash_alike(moved, filled, down, right)
  }

  var alike = @puzzles.all_with_key(it => it.prize_grid, hash).keys()
  if draft.has_prize() {
    alike += @puzzles.all_with_key(it => it.plain_grid, hash).keys()
  }

  // The indexes miss no puzzle that has this hash.
  prove every other: Text {
    if @puzzles.row(other) is some(stored)
        and stored.read(private_rows.read_as(stored.owner)) is some(its_draft)
        and copies.hash_of(crossword.check(its_draft)) == hash
        and (draft.has_prize() or its_draft.has_prize()) {
      alike.has(other)
    }
  }

  for other in alike {
    if other == puzzle { continue }
    issue = @issue_with(other) else continue
    if draft.has_prize() or not @is_contest_over(Solution { issue, puzzle: other }, now) {
      return PlacedCopy { puzzle: other, issue }
    }
  }

  none
}
