// The stored data, and the rules that every change has to pass.
import server/saved_state { Tx }
import server/store
import ./issue { Issue }
import ./roles { Role }

const max_issues = 10_000

pub type State { pub issues: store.Table<Text, Issue> = store.Table() }
pub State is store.Tables

pub const database = saved_state.Database<State>.new()

pub State is saved_state.Stored {
  keeps_members = true

  fn rules(before: State, after: State, edit tx: Tx) {
    State { issues } = after  // A new table won't compile until it's listed here.
    is_editor = tx.role >= Role.editor.rank

    by_editor = issues.all_changes(before.issues, (_, _, _) => is_editor)
    tx.guard_rule("only an editor changes an issue", by_editor)

    tx.guard_rule(
      "there are at most 10,000 issues",
      issues.size() <= max_issues,
      message: "There are too many issues.",
    )
  }
}
