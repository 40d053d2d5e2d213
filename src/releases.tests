import server/saved_state
import ./issue { Placement, Solution }
import ./roles { Role }
import ./samples { one_word, prize_boat, readme_boat, row_that_says }
import ./state { editors }

type Day = Int where 0 <= it <= 2

// What can differ between a release's first search and its change. The contest is open on day 1.
data Circumstances {
  title_says_it: Bool,
  clue_says_it: Bool,
  has_clue: Bool,
  has_contest: Bool,
  is_phrase_other: Bool,
  is_drawn: Bool,
  town_says_it: Bool,
  day: Day,
}

fn Circumstances.search(self, earlier: PrizeSearch?) -> PrizeSearch {
  var state = State {}
  state.puzzles.put(
    "p",
    Private("sam", if @is_phrase_other { prize_boat() } else { readme_boat() }),
  )
  state.puzzles.put("q", Private("sam", row_that_says(if @clue_says_it { "Söt" } else { "Snäll" })))

  var first = Issue { title: "Kryss", planned_at: Moment.epoch() + 24h }
  var second = Issue {
    title: if @title_says_it { "Söt" } else { "Kryss" },
    planned_at: Moment.epoch(),
  }

  if @has_contest { first.puzzles.push(Placement { puzzle: "p", entry_days: 1 }) }
  if @has_clue {
    second.puzzles.push(Placement { puzzle: "q", entry_days: none })
  }

  state.puzzles.put("solved", Private("sam", one_word("ÅS")))
  state.issues.put("0", Issue { title: "Kryss", planned_at: Moment.epoch() })
  second.solutions.push(Solution { issue: "0", puzzle: "solved" })
  if @is_drawn {
    winner = Winner { reader: "ann", name: "Ann", town: if @town_says_it { "Söt" } else { "Mora" } }
    state.winners.put("solved", Private(editors, [winner]))
  }

  state.issues.put("1", first)
  state.issues.put("2", second)

  now = Moment.epoch() + 24h * @day
  editor = access.writer_for(saved_state.fake_tx("eva", now, Role.editor.rank))
  search_for_prizes(state, editor, "2", second, now, earlier)
}

test "an earlier search makes no difference to what a release finds" (before: Circumstances) {
  var after = before
  match each(0..9) {
    0 => after.title_says_it = not before.title_says_it
    1 => after.clue_says_it = not before.clue_says_it
    2 => after.has_clue = not before.has_clue
    3 => after.has_contest = not before.has_contest
    4 => after.is_phrase_other = not before.is_phrase_other
    5 => after.day = (before.day + 1) % 3
    6 => after.is_drawn = not before.is_drawn
    7 => after.town_says_it = not before.town_says_it
    else => {}
  }

  expect after.search(before.search(none)).words == after.search(none).words
}
