// What the scripts share: how to start the built server, call it, and fill it.
import exec
import json { Json }
import random
import settings
import web
import /src/draft { Clue, Draft, Picture }
import /src/grid { Square }

pub const password = "a long password"
const alphabet = "ABCDEFGHIJKLMNOPQRSTUVWXYZÅÄÖ"
pub const largest_image = 20 << 20

data Session is Json { token: Text }
pub data Saved is Json { id: Text }

pub fn start() -> exec.Child {
  program = settings.program("PROGRAM") else panic("PROGRAM isn't set")
  options = exec.Start {
    output: :pipe,
    error: :inherit,
    overrides: exec.any_environment(),
    settings: [
      exec.EnvVar { name: "PUBLISHER_NAME", value: "pia" },
      exec.EnvVar { name: "PUBLISHER_PASSWORD", value: password },
    ],
  }

  :started(server) = exec.start(program, options) else panic("the server didn't start")
  if Exec.stream(server, :output)?.next() is none { panic("the server didn't start") }
  server
}

pub fn new_token(name: Str = "pia") -> Text {
  url = settings.url("URL") else panic("URL isn't set")
  login = json.object().put("name", name).put("password", password).finish()
  api = web.Client { site: web.site(url), timeout: 120s }
  api.post_json<Session>("/login", login).token
}

pub fn sign_in(name: Str = "pia") -> web.Client {
  url = settings.url("URL") else panic("URL isn't set")
  web.Client {
    site: web.site(url),
    timeout: 120s,
    auth: web.bearer_from_secret(new_token(name), url),
  }
}

pub fn put(api: web.Client, path: Url, body: web.Body = :bytes("application/json", `{}`)) {
  _ = api.request(path, web.Request { method: "PUT", body })
}

pub fn add_issue(api: web.Client) -> Text {
  api.post_json<Saved>("/issues", `{"title":"Kryss","planned_at":"2020-01-01T00:00:00Z"}`).id
}

pub fn png(bytes: Size) -> List<u8> {
  var image: List<u8> = [0x89, 'P', 'N', 'G', '\r', '\n', 0x1A, '\n']
  image.grow_to(bytes, 0)
  image
}

pub fn upload(api: web.Client, puzzle: Str, bytes: Size) {
  put(api, "/puzzles/{puzzle}/images/photo", :bytes("image/png", png(bytes)))
}

// 50 by 50, with 50 pictures and 2,000 clues. Rows of clues alternate with rows of letters, and
// each clue is as many words as fit in it, which is the most work for the search for giveaways.
pub fn largest_puzzle(seed: u64) -> Draft {
  var rng = random.new(seed), draft = Draft { title: "Jättekrysset", rows: 50, columns: 50 }
  letters = alphabet.char_list()
  for row in 1..50 by 2 {
    below = List.filled_by(50, _ => "{letters[rng.below(29)]}")
    for column in 1..=50 {
      at = Square { row, column }
      text = List.filled_by(100, _ => "{letters[rng.below(26)]}").join(" ")

      // allow(slow-guard): the server tests each answer in the same way.
      draft.clues.push(Clue { at, arrow: :down_right, text, answer: below[column - 1..].join("") })
      if row < 30 {
        draft.clues.push(Clue { at, arrow: :down, text, answer: below[column - 1] })
      }

      if row == 1 {
        draft.pictures.push(Picture { at, rows: 1, columns: 1, image: "photo" })
      }
    }
  }

  draft
}

// The same, with every letter square numbered.
pub fn longest_prize_puzzle(seed: u64) -> Draft {
  var draft = largest_puzzle(seed)
  for row in 2..=50 by 2 {
    draft.prize.push(List.filled_by(50, i => Square { row, column: i + 1 }))
  }

  draft
}

pub fn add_puzzle(api: web.Client, issue: Str, draft: Draft, image_bytes: Size) -> Text {
  id = api.post_json<Saved>("/puzzles", json.encode(draft)).id
  upload(api, id, image_bytes)
  placing = if draft.has_prize() { `{"entry_days":14}` } else { `{}` }
  put(api, "/issues/{issue}/puzzles/{id}", :bytes("application/json", placing))
  id
}
