// Runs the largest issues that the limits allow through the built server, and then kills it to see
// that they're on the disk. It's started in an empty folder, with PROGRAM, PORT and URL set.
import exec
import json { Json }
import web
import ./built { add_issue, add_puzzle, largest_image, largest_puzzle, put, Saved, sign_in, start }
import /src/grid { Square }

data Printed is Json { puzzles: List<Saved>, solutions: List<Solution> }
data Solution { grid: List<Text> }
data Warnings is Json { answer_giveaways: List<json.RawJson>, repeats: List<json.RawJson> }

fn download(api: web.Client, path: Url) -> List<u8> {
  api.request(path, web.Request { max_body: 100 << 20 }).body
}

fn main() {
  var server = start()
  api = sign_in()

  // The last issue has 50 contests, and the 100 solutions of the other two.
  issues = List.filled_by(3, _ => add_issue(api))
  var puzzles = List<Text>()
  for n in 0..150 {
    var draft = largest_puzzle(u64(n))
    if n >= 100 {
      draft.prize.push(List.filled_by(10, i => Square { row: 2, column: i + 1 }))
    }

    puzzles.push(add_puzzle(api, issues[n / 50], draft, if n == 0 { largest_image } else { 1_000 }))
  }

  for issue in issues[..2] { _ = api.post_json<Saved>("/issues/{issue}/release", `{}`) }
  for id in puzzles[..100] { put(api, "/issues/{issues[2]}/solutions/{id}") }

  warnings = json.decode<Warnings>(download(api, "/issues/{issues[2]}/warnings"))
  if warnings.answer_giveaways.is_empty() or warnings.repeats.is_empty() {
    panic("warnings are missing")
  }

  _ = api.post_json<Saved>("/issues/{issues[2]}/release", `{}`)

  _ = exec.stop(server, :kill, 0s)
  server = start()
  printed = json.decode<Printed>(download(api, "/magazine/{issues[2]}"))
  if printed.puzzles.size != 50 or printed.solutions.size != 100 { panic("the issue isn't whole") }
  if printed.solutions[0].grid[1] != largest_puzzle(0).clues[0].answer {
    panic("the solution is wrong")
  }

  image = download(api, "/magazine/puzzles/{puzzles[0]}/images/50")
  if image.size != largest_image { panic("the image isn't whole") }
  if exec.stop(server, :term, 10s) is not :exited(0) { panic("the server didn't stop cleanly") }
}
