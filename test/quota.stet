// Fills a setter's 1 GiB of images to the byte on the built server, and makes room by a release.
import error
import exec
import json
import web
import ./built { add_issue, largest_image, put, Saved, sign_in, start, upload }
import /src/draft { Clue, Draft }
import /src/grid { Square }

fn check_over_quota(api: web.Client, puzzle: Str, bytes: Size) {
  upload(api, puzzle, bytes) catch error.Error { code: "403", .. } { return }
  panic("an upload went past the quota")
}

fn main() {
  server = start()
  api = sign_in()
  clue = Clue { at: Square { row: 1, column: 1 }, arrow: :right, text: "Holme", answer: "Ö" }
  draft = json.encode(Draft { title: "Kryss", rows: 1, columns: 2, clues: [clue] })
  puzzles = List.filled_by(53, _ => api.post_json<Saved>("/puzzles", draft).id)
  for id in puzzles[..51] { upload(api, id, largest_image) }
  for bytes in [largest_image, (4 << 20) + 1] { check_over_quota(api, puzzles[51], bytes) }
  for _ in 0..2 { upload(api, puzzles[51], 4 << 20) }

  issue = add_issue(api)
  put(api, "/issues/{issue}/puzzles/{puzzles[0]}")
  _ = api.post_json<Saved>("/issues/{issue}/release", `{}`)
  upload(api, puzzles[52], largest_image)
  if exec.stop(server, :term, 10s) is not :exited(0) { panic("the server didn't stop cleanly") }
}
