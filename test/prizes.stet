// Releases the issue that takes longest to search: 50 of the largest puzzles, with every letter
// square numbered, so that every run of words in every clue could be a prize phrase.
import exec
import ./built { add_issue, add_puzzle, largest_puzzle, Saved, sign_in, start }
import /src/grid { Square }

fn main() {
  server = start()
  api = sign_in()
  issue = add_issue(api)
  for n in 0..50 {
    var draft = largest_puzzle(u64(n))
    for row in 2..=50 by 2 {
      draft.prize.push(List.filled_by(50, i => Square { row, column: i + 1 }))
    }

    _ = add_puzzle(api, issue, draft, 1_000)
  }

  _ = api.post_json<Saved>("/issues/{issue}/release", `{}`)
  if exec.stop(server, :term, 10s) is not :exited(0) { panic("the server didn't stop cleanly") }
}
