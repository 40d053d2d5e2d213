// What the scenes share. A scene runs the real server on a simulated network, disk and clock, which
// starts just after 09:00 UTC on 2027-03-01.
import json
import time
import server/scenarios { checkpoint, move_clock, Reply, TestClient, anonymous, as_user }
import ./draft { Draft }
import ./images { Quota }
import ./main
import ./samples { plain_row, png }

const settings: [Str] = ["PUBLISHER_NAME=pia", "PUBLISHER_PASSWORD=pia password"]

pub fn with_server(scene: fn()) { scenarios.run(main.main, settings: settings, scene) }

pub const small_quota = 102_400
pub const small_unfinished_limit = 2 * small_quota

fn serve_small_quota() -> u8 {
  main.serve(Quota { bytes: small_quota }, small_unfinished_limit) catch e {
    panic("the server failed: {e}")
  }

  0
}

pub fn with_small_quota(scene: fn()) { scenarios.run(serve_small_quota, settings: settings, scene) }

fn log_in(name: Str) -> Reply {
  anonymous().post("/login", "name={name}&password={name}+password", :form)
}

pub fn signed_in(name: Str) -> TestClient { as_user(name).with_login(log_in(name)) }

pub fn publisher() -> TestClient { signed_in("pia") }

pub fn keyed(client: TestClient, key: Str) -> TestClient {
  client.with_header("idempotency-key", key)
}

// Returns the new member's id.
pub fn sign_up(name: Str) -> Text {
  anonymous().post("/join", "name={name}&password={name}+password", :form).text_at("id")
}

pub fn give_role(staff: TestClient, id: Str, role: Str) -> Reply {
  staff.put("/members/{id}/role", "\{\"role\":\"{role}\"}")
}

pub fn member(name: Str, role: Str) -> TestClient {
  expect give_role(publisher(), sign_up(name), role).status() == 200
  signed_in(name)
}

pub fn change_role(name: Str, role: Str) {
  id = log_in(name).text_at("id")
  expect give_role(publisher(), id, role).status() == 200
}

// Returns the puzzle's id.
pub fn add_puzzle(setter: TestClient, draft: Draft) -> Text {
  setter.post("/puzzles", json.encode(draft)).text_at("id")
}

pub fn upload_bytes(client: TestClient, puzzle: Str, name: Str, bytes: Size) -> Reply {
  var image = png()
  image.grow_to(bytes, 0)
  client.call_with_bytes("PUT", "/puzzles/{puzzle}/images/{name}", image)
}

// Plans an issue for 09:00 UTC on a date, and returns its path.
pub fn add_issue(editor: TestClient, date: Str) -> Text {
  body = json.object().put("title", "Kryss {date}").put("planned_at", "{date}T09:00:00Z").finish()
  "/issues/{editor.post("/issues", body).text_at("id")}"
}

// The body that places a puzzle, with a contest of 14 days if it has a prize.
pub fn placing(draft: Draft) -> Text {
  if draft.has_prize() { `{"entry_days":14}` } else { `{}` }
}

// Saves a puzzle and puts it in an issue. Returns its id.
pub fn add_to_issue(editor: TestClient, issue: Str, draft: Draft) -> Text {
  id = add_puzzle(editor, draft)
  expect editor.put("{issue}/puzzles/{id}", placing(draft)).status() == 200
  id
}

// Releases these puzzles, and returns another issue, which is due and has these clues.
pub fn issue_after(editor: TestClient, drafts: [Draft], texts: [Text]) -> Text {
  (first, second) = (add_issue(editor, "2027-03-01"), add_issue(editor, "2027-03-01"))
  for draft in drafts { _ = add_to_issue(editor, first, draft) }
  expect try_release(editor, first).status() == 200
  for text in texts {
    _ = add_to_issue(editor, second, plain_row("rar", text: text))
  }

  second
}

pub fn set_clock(moment: Moment) { move_clock(moment - Moment.from_ms(checkpoint().at)) }

// Sets the clock to 09:00 UTC on a date. Sessions last 30 days, so sign in again after a long jump.
pub fn go_to(date: Str) {
  set_clock(time.parse("{date}T09:00:00Z") else panic("that's a date"))
}

// The `words` of an issue's prize giveaways.
pub fn prizes_warned_of(editor: TestClient, issue: Str) -> List<Text> {
  warnings = editor.get("{issue}/warnings")
  List.filled_by(warnings.int_at("prize_giveaways.size"), i => {
    warnings.text_at("prize_giveaways.{i}.words")
  })
}

pub fn try_release(editor: TestClient, issue: Str) -> Reply { editor.post("{issue}/release", "") }

pub fn try_release_allowing(editor: TestClient, issue: Str, words: List<Text>) -> Reply {
  editor.post("{issue}/release", json.object().put("allow", words).finish())
}

pub fn try_solution(editor: TestClient, issue: Str, puzzle: Str) -> Reply {
  editor.put("{issue}/solutions/{puzzle}", "")
}

pub fn try_postpone(editor: TestClient, issue: Str, date: Str) -> Reply {
  editor.post("{issue}/postpone", json.object().put("planned_at", "{date}T09:00:00Z").finish())
}

// Where subscribers read the issue that editors have at this path.
pub fn in_magazine(issue: Str) -> Text { issue.replace("/issues/", "/magazine/") }
