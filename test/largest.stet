// Runs the largest issues that the limits allow through the built server, and then kills it to see
// that they're on the disk. It's started in an empty folder, with PROGRAM, PORT and URL set.
import exec
import json { Json }
import random
import web
import ./built { add_issue, largest_image, put, Saved, sign_in, start, upload }
import /src/draft { Clue, Draft, Picture }
import /src/grid { Square }

const alphabet = "ABCDEFGHIJKLMNOPQRSTUVWXYZÅÄÖ"

data Printed is Json { puzzles: List<Saved>, solutions: List<Solution> }
data Solution { grid: List<Text> }
data Warnings is Json { answer_giveaways: List<json.RawJson>, repeats: List<json.RawJson> }

// 50 by 50, with 50 pictures and 2,000 clues. Rows of clues alternate with rows of letters, and
// each clue is as many words as fit in it, which is the most work for the search for giveaways.
fn largest_puzzle(seed: u64) -> Draft {
  var rng = random.new(seed), draft = Draft { title: "Jättekrysset", rows: 50, columns: 50 }
  letters = alphabet.char_list()
  for row in 1..50 by 2 {
    below = List.filled_by(50, _ => "{letters[rng.below(29)]}")
    for column in 1..=50 {
      at = Square { row, column }
      text = List.filled_by(100, _ => "{letters[rng.below(26)]}").join(" ")

      // allow(slow-guard): the server tests each answer in the same way.
      draft.clues.push(Clue { at, arrow: :down_right, text, answer: below[column - 1..].join("") })
      if row < 30 {
        draft.clues.push(Clue { at, arrow: :down, text, answer: below[column - 1] })
      }

      if row == 1 {
        draft.pictures.push(Picture { at, rows: 1, columns: 1, image: "photo" })
      }
    }
  }

  draft
}

// Numbers every letter square, so that a release has to search every run of words in every clue.
fn with_longest_prize(take draft: Draft) -> Draft {
  for row in 2..=50 by 2 {
    draft.prize.push(List.filled_by(50, i => Square { row, column: i + 1 }))
  }

  draft
}

fn download(api: web.Client, path: Url) -> List<u8> {
  api.request(path, web.Request { max_body: 100 << 20 }).body
}

fn add_puzzle(api: web.Client, issue: Str, draft: Draft, image_bytes: Size) -> Text {
  id = api.post_json<Saved>("/puzzles", json.encode(draft)).id
  upload(api, id, image_bytes)
  placing = if draft.has_prize() { `{"entry_days":14}` } else { `{}` }
  put(api, "/issues/{issue}/puzzles/{id}", :bytes("application/json", placing))
  id
}

fn main() {
  var server = start()
  api = sign_in()

  // The last issue has 50 contests, and the 100 solutions of the other two.
  issues = List.filled_by(3, _ => add_issue(api))
  var puzzles = List<Text>()
  for n in 0..150 {
    plain = largest_puzzle(u64(n))
    draft = if n < 100 { plain } else { with_longest_prize(plain) }
    puzzles.push(add_puzzle(api, issues[n / 50], draft, if n == 0 { largest_image } else { 1_000 }))
  }

  for issue in issues[..2] { _ = api.post_json<Saved>("/issues/{issue}/release", `{}`) }
  for id in puzzles[..100] { put(api, "/issues/{issues[2]}/solutions/{id}") }

  warnings = json.decode<Warnings>(download(api, "/issues/{issues[2]}/warnings"))
  if warnings.answer_giveaways.is_empty() or warnings.repeats.is_empty() {
    panic("warnings are missing")
  }

  _ = api.post_json<Saved>("/issues/{issues[2]}/release", `{}`)

  _ = exec.stop(server, :kill, 0s)
  server = start()
  printed = json.decode<Printed>(download(api, "/magazine/{issues[2]}"))
  if printed.puzzles.size != 50 or printed.solutions.size != 100 { panic("the issue isn't whole") }
  if printed.solutions[0].grid[1] != largest_puzzle(0).clues[0].answer {
    panic("the solution is wrong")
  }

  image = download(api, "/magazine/puzzles/{puzzles[0]}/images/50")
  if image.size != largest_image { panic("the image isn't whole") }
  if exec.stop(server, :term, 10s) is not :exited(0) { panic("the server didn't stop cleanly") }
}
