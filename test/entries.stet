// Withdraws from, counts and draws a contest of 20,000 long entries on the built server. Its clock
// can't be moved, and joining is slow, so this writes the contest into its data before it starts.
import exec
import json { Json }
import web
import server/members
import server/private_rows { Private }
import server/rules
import server/saved_state
import server/saved_state_disk
import server/store
import ./built { add_issue, longest_prize_puzzle, password, put, Saved, sign_in, start }
import /src/contest { Entry }
import /src/crossword
import /src/draft { Draft }
import /src/issue { Issue, Placement }
import /src/state { EntryIndexes }

// Three of the server's tables, without its rules. Don't record them with `stet accept`, though
// check suggests it: the server would then take this data for a later release's, and refuse it.
type Tables {
  puzzles: store.Table<Text, Private<Draft>> = store.Table(),
  issues: store.Table<Text, Issue> = store.Table(),
  entries: store.Table<(Text, Text), Private<Entry>, store.OnDisk, EntryIndexes> = store.Table(),
}

Tables is store.Tables

Tables is saved_state.Stored {
  keeps_members = true

  fn rules(_before: Tables, _after: Tables, edit _tx: saved_state.Tx) {}
}

const database = saved_state.Database<Tables>.new()

// Every fourth reader is wrong, and says so in their name. Ann, who is now a visitor, has one
// more right entry.
fn add_closed_contest() {
  draft = longest_prize_puzzle(0)
  database.change(rules.no_caller(), (tables, tx) => {
    tables.puzzles.put("p", Private("sam", draft))
    tables.issues.put("1", Issue {
      title: "Kryss",
      planned_at: tx.now - 48h,
      released_at: tx.now - 48h,
      puzzles: [Placement { puzzle: "p", entry_days: 1 }],
    })
  })

  right = (crossword.check(draft).prize_phrase() else panic("it has a prize")).replace(" ", "")
  wrong = "Ö".repeat(right.char_count())
  for first in 0..20_000 by 1_000 {
    database.change(rules.no_caller(), (tables, tx) => {
      for n in first..first + 1_000 {
        (phrase, verdict) = if n % 4 == 0 { (wrong, "wrong") } else { (right, "right") }
        name = "{verdict} {n}".pad_end(200, '.')
        entry = Entry { phrase, name, town: name, contact: name, entered_at: tx.now - 36h }
        tables.entries.put(("p", "{n}"), Private("{n}", entry))
      }
    })
  }

  hash = members.hash_password(password, database)
  database.change(rules.no_caller(), (tables, tx) => {
    (ann, name) = (members.add_account(edit tx, "ann", hash, database), "Ann".pad_end(200, '.'))
    entry = Entry { phrase: right, name, town: name, contact: name, entered_at: tx.now - 36h }
    tables.entries.put(("p", ann.id), Private(ann.id, entry))
  })
}

data Report is Json { entries: Int, right: Int, winners: List<Winner> }
data Winner { name: Text }

fn main() {
  with saved_state.Store = saved_state_disk.open(database) {
    saved_state_disk.run_engine(() => add_closed_contest())
    saved_state_disk.close_engine()
  }

  server = start()
  (api, began) = (sign_in(), Clock.monotonic())
  _ = sign_in("ann").request("/magazine/puzzles/p/entry", web.Request { method: "DELETE" })
  counted = api.get_json<Report>("/contests/p")
  if counted.entries != 20_000 or counted.right != 15_000 { panic("the counts are wrong") }

  drawn = api.post_json<Report>("/contests/p/draw", `{"winners":100}`)
  names = Set.of(drawn.winners.map(winner => copy winner.name))
  if names.size != 100 or not names.all(name => name.starts_with("right")) {
    panic("the winners are wrong")
  }

  issue = add_issue(api)
  put(api, "/issues/{issue}/solutions/p")
  _ = api.post_json<Saved>("/issues/{issue}/release", `{}`)
  took = Clock.monotonic() - began
  if took > 5s { panic("the replies took {took}") }
  if exec.stop(server, :term, 10s) is not :exited(0) { panic("the server didn't stop cleanly") }
}
