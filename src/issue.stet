// An issue of the magazine, and its dates.
import ./wording { Title }

// How long readers have to enter a contest, from the moment that its issue is released.
pub type EntryDays = Int where 1 <= it <= 365

// A puzzle in an issue. It has a contest if it has `entry_days`.
pub data Placement { puzzle: Text, entry_days: EntryDays? }

// A solution refers to a puzzle, and to the issue that the puzzle is in.
pub data Solution { issue: Text, puzzle: Text }

pub data Issue {
  title: Title,
  planned_at: Moment,
  released_at: Moment? = none,
  puzzles: List<Placement> = [],
  solutions: List<Solution> = [],
}

pub fn Issue.is_released(self) -> Bool { @released_at is not none }

// When the issue came out, or else the earliest that it now can. So one that's overdue counts as
// being postponed from moment to moment.
pub fn Issue.date(self, now: Moment) -> Moment { @released_at else max(@planned_at, now) }

// When entries close, or none if the puzzle has no contest. It's final once the issue is released.
pub fn Issue.closing_time(self, placement: Placement, now: Moment) -> Moment? {
  @date(now) + 24h * try placement.entry_days
}

pub fn Issue.placement(self, puzzle: Str) -> Placement? {
  @puzzles.first_where(placement => placement.puzzle == puzzle)
}

// Whether a puzzle of this issue is out, and is still taking entries, when `other` comes out.
pub fn Issue.is_contest_open_for(self, placement: Placement, other: Issue, now: Moment) -> Bool {
  // What's released comes before what isn't, even if the clock has been set back since.
  is_out = (@is_released() and not other.is_released()) or @date(now) <= other.date(now)
  is_out and @closing_time(placement, now) is some(closes_at) and other.date(now) < closes_at
}

// Why a solution can't be printed in an issue, as the dates stand.
pub type Hold = not_later | contest_open(until: Moment)

// Says what stops this issue from printing the solution of a puzzle that's placed in `source`. It's
// worked out whenever it's needed and never stored, so no change of date can leave it stale.
pub fn Issue.hold(self, source: Issue, placement: Placement, now: Moment) -> Hold? {
  // A solution that's free to go out now is to a puzzle that readers have had for all of its days.
  claim if result is none and @date(now) <= now {
    source.released_at is some(released)
      and released < now
      and released + 24h * (placement.entry_days else 0) <= now
  }

  // And no solution is held for longer than that.
  claim if source.released_at is some(released)
      and released < @date(now)
      and released + 24h * (placement.entry_days else 0) <= @date(now) {
    result is none
  }

  if @date(now) <= source.date(now) { return :not_later }
  closes_at = try source.closing_time(placement, now)
  if @date(now) < closes_at { :contest_open(closes_at) } else { none }
}

// Puts a puzzle at `position`, counting from 1. Without one, it stays where it is, or goes last if
// it's new. Returns false if there's no such position.
pub fn Issue.place(edit self, placement: Placement, position: Int?) -> Bool {
  current = @puzzles.find_where(other => other.puzzle == placement.puzzle)
  last = if current is none { @puzzles.size + 1 } else { @puzzles.size }
  wanted = position else current.map(index => index + 1) else last
  if not (1 <= wanted <= last) { return false }

  if current is some(index) { _ = @puzzles.remove(index) }
  @puzzles.insert(wanted - 1, placement)
  true
}
