// The rules that every change to the stored data has to pass. Many state again what a route has
// already checked, so that a slip in one is caught by the other. Don't merge the two.
part of state

pub State is saved_state.Stored {
  keeps_members = true
  keeps_files = true

  fn rules(before: State, after: State, edit tx: Tx) {
    // A new table won't compile until it's listed here.
    State { puzzles: _, images: _, issues: _, entries: _, winners: _ } = after

    puzzle_rules(before, after, edit tx)
    image_rules(before, after, edit tx)
    issue_rules(before, after, edit tx)

    // Keep a `proved require` here. Without one, those in the functions that this calls aren't
    // passed on to the routes, and can't be proved.
    kept_contests_over = tx.keeps_rule(
      "no solution is released before its contest closes",
      releases_no_solution_early(before, after, tx.now),
    )
    proved require kept_contests_over

    solution_rules(before, after, edit tx)
    placement_rules(before, after, edit tx)
    issue_limits(before, after, edit tx)
    entry_rules(before, after, edit tx)
    winner_rules(before, after, edit tx)
  }
}

fn opened<T>(stored: Private<T>) -> read T {
  stored.read(private_rows.read_as(stored.owner)) else panic("a row can be read as its owner")
}

inline fn puzzle_rules(before: State, after: State, edit tx: Tx) {
  by_its_setter = after.puzzles.all_changes(before.puzzles, (_, was, new) => {
    setter = was?.owner else tx.user_id
    (new?.owner else setter) == setter
      and (tx.role >= Role.editor.rank or (tx.role >= Role.setter.rank and setter == tx.user_id))
  })

  tx.guard_rule(
    "only its setter or an editor changes a puzzle, and it stays the setter's",
    by_its_setter,
  )

  tx.guard_rule(
    "a setter has at most 10,000 puzzles",
    after.puzzles.count_by(it => it.setter, tx.user_id) <= max_puzzles_per_setter,
    message: "You have too many puzzles.",
  )
}

inline fn image_rules(before: State, after: State, edit tx: Tx) {
  tx.guard_rule(
    "a puzzle has at most 100 images",
    after.images.all_changes(
      before.images,
      ((id, _), _, _) => after.images.count_under(id) <= max_images_per_puzzle,
    ),
    message: "The puzzle has too many images.",
  )
}

inline fn issue_rules(before: State, after: State, edit tx: Tx) {
  by_editor = after.issues.all_changes(before.issues, (_, _, _) => tx.role >= Role.editor.rank)
  tx.guard_rule("only an editor changes an issue", by_editor)

  released_fixed = after.issues.all_old_rows(before.issues, issue => not issue.is_released())
  kept_released_fixed = tx.keeps_rule("a released issue never changes", released_fixed)
  proved require kept_released_fixed

  // Contests are timed from this, so it can't be backdated.
  released_now = after.issues.all_new_values(
    before.issues,
    issue => issue.released_at,
    moment => (moment else tx.now) == tx.now,
  )
  kept_released_now = tx.keeps_rule("an issue is dated by its release", released_now)
  proved require kept_released_now
}

// This doesn't use `hold`, so that a slip in one of them is caught by the other.
fn State.is_contest_over(self, solution: Solution, now: Moment) -> Bool {
  source = @issues.get(solution.issue) else return false
  released = source.released_at else return false
  source.puzzles.any(placement => {
    placement.puzzle == solution.puzzle and released + 24h * (placement.entry_days else 0) <= now
  })
}

// The puzzle's issue is looked up as it was before, so it came out in an earlier change.
inline fn releases_no_solution_early(before: State, after: State, now: Moment) -> Bool {
  after.issues.all_changes(before.issues, (_, _, new) => {
    issue = new else return true
    not issue.is_released()
      or issue.solutions.all(solution => before.is_contest_over(solution, now))
  })
}

fn State.has_sources_of(self, issue: Issue) -> Bool {
  issue.solutions.all(solution => @issue_with(solution.puzzle) == solution.issue)
}

inline fn solution_rules(before: State, after: State, edit tx: Tx) {
  sources_exist = after.issues.all_changes(before.issues, (id, _, new) => {
    if new is some(issue) and not after.has_sources_of(issue) { return false }
    referring = after.issues.all_with_key(it => it.refers_to, id).values()
    referring.all(other => after.has_sources_of(other))
  })

  tx.guard_rule("a solution refers to the issue that has its puzzle", sources_exist)
}

// Tests each placement in a changed issue, along with its draft. It skips those that the issue
// `already_had` before the change.
inline fn all_new_placements(
  before: State,
  after: State,
  already_had: pure fn(Issue, Placement) -> Bool,
  passes: pure fn(Placement, Draft) -> Bool,
) -> Bool {
  after.issues.all_changes(before.issues, (_, was, new) => {
    issue = new else return true
    issue.puzzles.all(placement => {
      if was is some(earlier) and already_had(earlier, placement) { return true }
      after.puzzles.get(placement.puzzle) is some(stored) and passes(placement, opened(stored))
    })
  })
}

fn State.is_fit_to_print(self, draft: Draft, placement: Placement) -> Bool {
  crossword.check(draft).is_sound()
    and @missing_images(placement.puzzle, draft).is_empty()
    and draft.has_prize() == (placement.entry_days is not none)
}

inline fn placement_rules(before: State, after: State, edit tx: Tx) {
  // These two keep every puzzle that's in an issue sound.
  placed_sound = all_new_placements(
    before,
    after,
    already_had: (issue, placement) => issue.puzzles.has(placement),
    passes: (placement, draft) => after.is_fit_to_print(draft, placement),
  )

  kept_placed_sound = tx.keeps_rule(
    "a puzzle is sound when it's placed, and has a contest if it has a prize",
    placed_sound,
  )
  proved require kept_placed_sound

  puzzles_fixed = after.puzzles.all_changes(
    before.puzzles,
    (id, was, _) => was is none or after.issue_with(id) is none,
  )
  images_fixed =
    after.images.all_changes(before.images, ((id, _), _, _) => after.issue_with(id) is none)
  kept_placed_fixed =
    tx.keeps_rule("a puzzle doesn't change while it's in an issue", puzzles_fixed and images_fixed)
  proved require kept_placed_fixed

  // Here other days don't make a placement new, since older data can have copies in its issues.
  placed_apart = all_new_placements(
    before,
    after,
    already_had: (issue, placement) => issue.placement(placement.puzzle) is not none,
    passes: (placement, draft) => after.clashing_copy(placement.puzzle, draft, tx.now) is none,
  )

  tx.guard_rule("no puzzle is placed if it or a copy would give a contest away", placed_apart)

  // A proof doesn't know that no issue has a new puzzle's id.
  new_unplaced = after.puzzles.all_changes(
    before.puzzles,
    (id, was, _) => was is not none or after.issue_with(id) is none,
  )
  tx.guard_rule("a new puzzle is in no issue", new_unplaced)
}

inline fn issue_limits(before: State, after: State, edit tx: Tx) {
  tx.guard_rule(
    "an issue has at most 50 puzzles",
    after.issues.all_new_values(
      before.issues,
      issue => issue.puzzles.size,
      size => size <= max_puzzles_per_issue,
    ),
    message: "The issue has too many puzzles.",
  )

  tx.guard_rule(
    "an issue has at most 100 solutions",
    after.issues.all_new_values(
      before.issues,
      issue => issue.solutions.size,
      size => size <= max_solutions_per_issue,
    ),
    message: "The issue has too many solutions.",
  )

  tx.guard_rule(
    "there are at most 10,000 issues",
    after.issues.size() <= max_issues,
    message: "There are too many issues.",
  )
}

inline fn entry_rules(before: State, after: State, edit tx: Tx) {
  by_its_reader = after.entries.all_changes(before.entries, ((puzzle, reader), _, new) => {
    saved = new else return true
    reader == tx.user_id
      and saved.owner == reader
      and tx.role == Role.subscriber.rank
      and before.puzzles.get(puzzle)?.owner != reader
  })

  kept_by_its_reader = tx.keeps_rule("an entry is an eligible reader's own", by_its_reader)
  proved require kept_by_its_reader

  removed_own = after.entries.all_changes(
    before.entries,
    ((_, reader), _, new) => new is not none or reader == tx.user_id,
  )
  kept_removed_own = tx.keeps_rule("only its reader removes an entry", removed_own)
  proved require kept_removed_own

  in_time = after.entries.all_changes(before.entries, ((puzzle, _), _, new) => {
    if new is none { return true }
    before.contest(puzzle) is some(contest)
      and tx.now < contest.closes_at
      and not after.winners.has(puzzle)
      and not after.is_solution_released(puzzle)
  })

  kept_in_time = tx.keeps_rule("an entry is only taken while its contest is open", in_time)
  proved require kept_in_time
}

// This marks each entry from the grid, and not by the index that a draw uses.
fn State.are_all_right(self, puzzle: Str, readers: [Text]) -> Bool {
  stored = @puzzles.get(puzzle) else return false
  filled = crossword.check(opened(stored))
  letters = opened(stored).numbered_squares().filter_map(square => filled.letter_at(square))
  phrase = alphabet.text_of(letters)
  readers.all(
    reader => @entries.get((puzzle, reader)) is some(entry) and opened(entry).phrase == phrase
  )
}

inline fn winner_rules(before: State, after: State, edit tx: Tx) {
  by_editor = after.winners.all_changes(before.winners, (_, _, _) => tx.role >= Role.editor.rank)
  tx.guard_rule("only an editor draws or changes winners", by_editor)

  drawn_closed = after.winners.all_changes(before.winners, (puzzle, was, _) => {
    if was is not none { return true }
    before.issue_with(puzzle) is some(issue)
      and before.is_contest_over(Solution { issue, puzzle }, tx.now)
  })

  kept_drawn_closed = tx.keeps_rule("no contest is drawn before it closes", drawn_closed)
  proved require kept_drawn_closed

  same_readers = after.winners.all_changes(before.winners, (_, was, new) => {
    earlier = was else return true
    new is some(later) and has_same_readers(opened(earlier), opened(later))
  })

  kept_same_readers = tx.keeps_rule("who won never changes", same_readers)
  proved require kept_same_readers

  // This is tested at the draw, since a winner may withdraw their entry afterward.
  all_right = after.winners.all_changes(before.winners, (puzzle, was, new) => {
    if was is not none { return true }
    readers = opened(new else return true).map(winner => winner.reader)
    Set.of(readers).size == readers.size and after.are_all_right(puzzle, readers)
  })

  tx.guard_rule("every winner is a different reader whose entry is right", all_right)

  printed_fixed = after.winners.all_changes(
    before.winners,
    (puzzle, _, _) => not after.is_solution_released(puzzle),
  )
  tx.guard_rule("a released solution's winners never change", printed_fixed)

  drawn_first = after.issues.all_changes(before.issues, (_, _, new) => {
    issue = new else return true
    not issue.is_released() or issue.solutions.all(solution => {
      puzzle = solution.puzzle
      if after.winners.has(puzzle) { return true }

      // A puzzle with no prize has no entries, and has to stop here, or `count_right` would panic.
      if after.entries.count_under(puzzle) == 0 { return true }
      after.puzzles.get(puzzle) is some(stored) and after.count_right(puzzle, opened(stored)) == 0
    })
  })

  tx.guard_rule("no solution is released with a right entry and no draw", drawn_first)
}
