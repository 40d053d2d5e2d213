// Releases the issue that takes longest to search: 50 of the largest puzzles, with every letter
// square numbered, so that every run of words in every clue could be a prize phrase.
import exec
import ./built { add_issue, add_puzzle, longest_prize_puzzle, Saved, sign_in, start }

fn main() {
  server = start()
  api = sign_in()
  issue = add_issue(api)
  for n in 0..50 {
    _ = add_puzzle(api, issue, longest_prize_puzzle(u64(n)), 1_000)
  }

  _ = api.post_json<Saved>("/issues/{issue}/release", `{}`)
  if exec.stop(server, :term, 10s) is not :exited(0) { panic("the server didn't stop cleanly") }
}
