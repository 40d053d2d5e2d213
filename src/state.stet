// The stored data, and the rules that every change has to pass.
import server/private_rows { Private }
import server/saved_state { Tx }
import server/store
import ./draft { Draft }
import ./issue { Issue }
import ./roles { Role }

const max_issues = 10_000
const max_puzzles_per_setter = 10_000

pub data PuzzleIndexes { setter: store.Index<Text> }

pub PuzzleIndexes is store.Indexes<Text, Private<Draft>> {
  fn add_keys(edit self, _id: Text, puzzle: Private<Draft>) { @setter.add(puzzle.owner) }
}

pub type State {
  // A puzzle's owner is its setter. Only access.stet and the rules below can look inside one.
  pub puzzles: store.Table<Text, Private<Draft>, store.InMemory, PuzzleIndexes> = store.Table(),
  pub issues: store.Table<Text, Issue> = store.Table(),
}

pub State is store.Tables

pub const database = saved_state.Database<State>.new()

pub State is saved_state.Stored {
  keeps_members = true

  fn rules(before: State, after: State, edit tx: Tx) {
    State { puzzles, issues } = after  // A new table won't compile until it's listed here.
    is_editor = tx.role >= Role.editor.rank

    by_its_setter = puzzles.all_changes(before.puzzles, (_, was, now) => {
      setter = was?.owner else tx.user_id
      (now?.owner else setter) == setter
        and (is_editor or (tx.role >= Role.setter.rank and setter == tx.user_id))
    })

    tx.guard_rule(
      "only its setter or an editor changes a puzzle, and it stays the setter's",
      by_its_setter,
    )

    tx.guard_rule(
      "a setter has at most 10,000 puzzles",
      puzzles.count_by(it => it.setter, tx.user_id) <= max_puzzles_per_setter,
      message: "You have too many puzzles.",
    )

    by_editor = issues.all_changes(before.issues, (_, _, _) => is_editor)
    tx.guard_rule("only an editor changes an issue", by_editor)

    tx.guard_rule(
      "there are at most 10,000 issues",
      issues.size() <= max_issues,
      message: "There are too many issues.",
    )
  }
}
