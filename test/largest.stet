// Runs the most images and the largest issues that the limits allow through the built server, and
// then kills it to see that they're on the disk. It's started in an empty folder, with PROGRAM,
// PORT and URL set.
import error
import exec
import json { Json }
import random
import settings
import web
import /src/draft { Clue, Draft, Picture }
import /src/grid { Square }

const password = "a long password"
const alphabet = "ABCDEFGHIJKLMNOPQRSTUVWXYZÅÄÖ"
const largest_image = 20 << 20

data Session is Json { token: Text }
data Saved is Json { id: Text }
data Printed is Json { puzzles: List<Saved>, solutions: List<Solution> }
data Solution { grid: List<Text> }
data Warnings is Json { answer_giveaways: List<json.RawJson>, repeats: List<json.RawJson> }

fn start() -> exec.Child {
  program = settings.program("PROGRAM") else panic("PROGRAM isn't set")
  options = exec.Start {
    output: :pipe,
    error: :inherit,
    overrides: exec.any_environment(),
    settings: [
      exec.EnvVar { name: "PUBLISHER_NAME", value: "pia" },
      exec.EnvVar { name: "PUBLISHER_PASSWORD", value: password },
    ],
  }

  :started(server) = exec.start(program, options) else panic("the server didn't start")
  if Exec.stream(server, :output)?.next() is none { panic("the server didn't start") }
  server
}

// 50 by 50, with 50 pictures and 2,000 clues. Rows of clues alternate with rows of letters, and
// each clue is as many words as fit in it, which is the most work for the search for giveaways.
fn largest_puzzle(seed: u64) -> Draft {
  var rng = random.new(seed), draft = Draft { title: "Jättekrysset", rows: 50, columns: 50 }
  letters = alphabet.char_list()
  for row in 1..50 by 2 {
    below = List.filled_by(50, _ => "{letters[rng.below(29)]}")
    for column in 1..=50 {
      at = Square { row, column }
      text = List.filled_by(100, _ => "{letters[rng.below(26)]}").join(" ")

      // allow(slow-guard): the server tests each answer in the same way.
      draft.clues.push(Clue { at, arrow: :down_right, text, answer: below[column - 1..].join("") })
      if row < 30 {
        draft.clues.push(Clue { at, arrow: :down, text, answer: below[column - 1] })
      }

      if row == 1 {
        draft.pictures.push(Picture { at, rows: 1, columns: 1, image: "photo" })
      }
    }
  }

  draft
}

// Numbers every letter square, so that a release has to search every run of words in every clue.
fn with_longest_prize(take draft: Draft) -> Draft {
  for row in 2..=50 by 2 {
    draft.prize.push(List.filled_by(50, i => Square { row, column: i + 1 }))
  }

  draft
}

fn put(api: web.Client, path: Url, body: web.Body = :bytes("application/json", `{}`)) {
  _ = api.request(path, web.Request { method: "PUT", body })
}

fn download(api: web.Client, path: Url) -> List<u8> {
  api.request(path, web.Request { max_body: 100 << 20 }).body
}

fn add_issue(api: web.Client) -> Text {
  api.post_json<Saved>("/issues", `{"title":"Kryss","planned_at":"2020-01-01T00:00:00Z"}`).id
}

fn upload(api: web.Client, puzzle: Str, bytes: Size) {
  var image: List<u8> = [0x89, 'P', 'N', 'G', '\r', '\n', 0x1A, '\n']
  image.grow_to(bytes, 0)
  put(api, "/puzzles/{puzzle}/images/photo", :bytes("image/png", image))
}

fn add_puzzle(api: web.Client, issue: Str, draft: Draft, image_bytes: Size) -> Text {
  id = api.post_json<Saved>("/puzzles", json.encode(draft)).id
  upload(api, id, image_bytes)
  placing = if draft.has_prize() { `{"entry_days":14}` } else { `{}` }
  put(api, "/issues/{issue}/puzzles/{id}", :bytes("application/json", placing))
  id
}

fn check_over_quota(api: web.Client, puzzle: Str, bytes: Size) {
  upload(api, puzzle, bytes) catch error.Error { code: "403", .. } { return }
  panic("an upload went past the quota")
}

// Fills a setter's 1 GiB to the byte, and then frees it all by releasing the puzzles.
fn fill_image_quota(api: web.Client) {
  clue = Clue { at: Square { row: 1, column: 1 }, arrow: :right, text: "Holme", answer: "Ö" }
  draft = json.encode(Draft { title: "Kryss", rows: 1, columns: 2, clues: [clue] })
  puzzles = List.filled_by(53, _ => api.post_json<Saved>("/puzzles", draft).id)
  for id in puzzles[..51] { upload(api, id, largest_image) }
  for bytes in [largest_image, (4 << 20) + 1] { check_over_quota(api, puzzles[51], bytes) }
  for _ in 0..2 { upload(api, puzzles[51], 4 << 20) }

  for i, id in puzzles {
    issue = add_issue(api)
    put(api, "/issues/{issue}/puzzles/{id}")
    _ = api.post_json<Saved>("/issues/{issue}/release", `{}`)
    if i == 0 { upload(api, puzzles[52], largest_image) }
  }
}

fn main() {
  url = settings.url("URL") else panic("URL isn't set")
  var api = web.Client { site: web.site(url), timeout: 120s }, server = start()
  login = json.object().put("name", "pia").put("password", password).finish()
  api.auth = web.bearer_from_secret(copy api.post_json<Session>("/login", login).token, url)

  fill_image_quota(api)

  // The last issue has 50 contests, and the 100 solutions of the other two.
  issues = List.filled_by(3, _ => add_issue(api))
  var puzzles = List<Text>()
  for n in 0..150 {
    plain = largest_puzzle(u64(n))
    draft = if n < 100 { plain } else { with_longest_prize(plain) }
    puzzles.push(add_puzzle(api, issues[n / 50], draft, if n == 0 { largest_image } else { 1_000 }))
  }

  for issue in issues[..2] { _ = api.post_json<Saved>("/issues/{issue}/release", `{}`) }
  for id in puzzles[..100] { put(api, "/issues/{issues[2]}/solutions/{id}") }

  warnings = json.decode<Warnings>(download(api, "/issues/{issues[2]}/warnings"))
  if warnings.answer_giveaways.is_empty() or warnings.repeats.is_empty() {
    panic("warnings are missing")
  }

  _ = api.post_json<Saved>("/issues/{issues[2]}/release", `{}`)

  _ = exec.stop(server, :kill, 0s)
  server = start()
  printed = json.decode<Printed>(download(api, "/magazine/{issues[2]}"))
  if printed.puzzles.size != 50 or printed.solutions.size != 100 { panic("the issue isn't whole") }
  if printed.solutions[0].grid[1] != largest_puzzle(0).clues[0].answer {
    panic("the solution is wrong")
  }

  image = download(api, "/magazine/puzzles/{puzzles[0]}/images/50")
  if image.size != largest_image { panic("the image isn't whole") }
  if exec.stop(server, :term, 10s) is not :exited(0) { panic("the server didn't stop cleanly") }
}
