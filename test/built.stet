// What the scripts share: how to start the built server and call it.
import exec
import json { Json }
import settings
import web

const password = "a long password"
pub const largest_image = 20 << 20

data Session is Json { token: Text }
pub data Saved is Json { id: Text }

pub fn start() -> exec.Child {
  program = settings.program("PROGRAM") else panic("PROGRAM isn't set")
  options = exec.Start {
    output: :pipe,
    error: :inherit,
    overrides: exec.any_environment(),
    settings: [
      exec.EnvVar { name: "PUBLISHER_NAME", value: "pia" },
      exec.EnvVar { name: "PUBLISHER_PASSWORD", value: password },
    ],
  }

  :started(server) = exec.start(program, options) else panic("the server didn't start")
  if Exec.stream(server, :output)?.next() is none { panic("the server didn't start") }
  server
}

pub fn sign_in() -> web.Client {
  url = settings.url("URL") else panic("URL isn't set")
  var api = web.Client { site: web.site(url), timeout: 120s }
  login = json.object().put("name", "pia").put("password", password).finish()
  api.auth = web.bearer_from_secret(copy api.post_json<Session>("/login", login).token, url)
  api
}

pub fn put(api: web.Client, path: Url, body: web.Body = :bytes("application/json", `{}`)) {
  _ = api.request(path, web.Request { method: "PUT", body })
}

pub fn add_issue(api: web.Client) -> Text {
  api.post_json<Saved>("/issues", `{"title":"Kryss","planned_at":"2020-01-01T00:00:00Z"}`).id
}

pub fn upload(api: web.Client, puzzle: Str, bytes: Size) {
  var image: List<u8> = [0x89, 'P', 'N', 'G', '\r', '\n', 0x1A, '\n']
  image.grow_to(bytes, 0)
  put(api, "/puzzles/{puzzle}/images/photo", :bytes("image/png", image))
}
