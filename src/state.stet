// The stored tables and their indexes. The parts have the queries and the rules.
part state/queries, state/copy_search, state/rules

import sha256
import server/attachments
import server/private_rows { Private }
import server/saved_state { Tx }
import server/store
import ./alphabet
import ./contest { Contest, Entry, has_same_readers, Winner }
import ./copies { GridHash }
import ./crossword { Crossword }
import ./draft { Draft }
import ./issue { Hold, Issue, Placement, Solution }
import ./roles { Role }

const max_issues = 10_000
pub const max_puzzles_per_issue = 50
const max_solutions_per_issue = 100
pub const max_puzzles_per_setter = 10_000
pub const max_images_per_puzzle = 100

pub data PuzzleIndexes {
  setter: store.Index<Text>,
  plain_grid: store.Index<GridHash>,
  prize_grid: store.Index<GridHash>,
}

pub PuzzleIndexes is store.Indexes<Text, Private<Draft>> {
  fn add_keys(edit self, _id: Text, puzzle: Private<Draft>) {
    claim if puzzle.read(private_rows.read_as(puzzle.owner)) is some(saved) {
      key = copies.hash_of(crossword.check(saved))
      if saved.has_prize() { @prize_grid.has(key) } else { @plain_grid.has(key) }
    }

    @setter.add(puzzle.owner)
    draft = puzzle.read_for_index(@plain_grid)
    hash = copies.hash_of(crossword.check(draft))
    if draft.has_prize() { @prize_grid.add(hash) } else { @plain_grid.add(hash) }
  }
}

pub data IssueIndexes {
  date: store.Index<Moment>,
  released: store.Index<Moment>,
  puzzle: store.Index<Text>,
  solution: store.Index<Text>,
  refers_to: store.Index<Text>,
}

pub IssueIndexes is store.Indexes<Text, Issue> {
  fn add_keys(edit self, _id: Text, issue: Issue) {
    claim every id: Text {
      @puzzle.has(id)
        == ((old @puzzle).has(id) or any placement in issue.puzzles { placement.puzzle == id })
    }

    claim every id: Text {
      @refers_to.has(id)
        == ((old @refers_to).has(id) or any solution in issue.solutions { solution.issue == id })
    }

    @date.add(issue.released_at else issue.planned_at)
    if issue.released_at is some(moment) { @released.add(moment) }

    // A puzzle is in one issue at most, so it has one contest at most.
    for placement in issue.puzzles { @puzzle.add_unique(placement.puzzle) }
    for solution in issue.solutions {
      @solution.add_unique(solution.puzzle)
      @refers_to.add(solution.issue)
    }
  }
}

pub data Image { file: attachments.File, media_type: Text }

pub data ImageIndexes { puzzle: store.Index<Text> }

pub ImageIndexes is store.Indexes<(Text, Text), Image> {
  fn add_keys(edit self, id: (Text, Text), image: Image) {
    @puzzle.add_amount(id.0, image.file.blob.size)
  }
}

// A puzzle, and the hash of a phrase that was sent for it.
pub type PhraseKey = (Text, [u8; 32])

pub data EntryIndexes { phrase: store.Index<PhraseKey> }

pub EntryIndexes is store.Indexes<(Text, Text), Private<Entry>> {
  fn add_keys(edit self, id: (Text, Text), entry: Private<Entry>) {
    @phrase.add((id.0, sha256.sha256(entry.read_for_index(@phrase).phrase)))
  }
}

// The owner of every list of winners.
pub const editors = "editors"

pub type State {
  // A puzzle's owner is its setter. Only access.stet and this module can look inside one.
  pub puzzles: store.Table<Text, Private<Draft>, store.InMemory, PuzzleIndexes> = store.Table(),

  // By puzzle and name.
  pub images: store.Table<(Text, Text), Image, store.InMemory, ImageIndexes> = store.Table(),
  pub issues: store.Table<Text, Issue, store.InMemory, IssueIndexes> = store.Table(),

  // By puzzle and reader, who is the entry's owner.
  pub entries: store.Table<(Text, Text), Private<Entry>, store.OnDisk, EntryIndexes> =
    store.Table(),

  // By puzzle, for each contest that's drawn.
  pub winners: store.Table<Text, Private<List<Winner>>> = store.Table(),
}

pub State is store.Tables

pub const database = saved_state.Database<State>.new()
