// What the scenes share. A scene runs the real server on a simulated network, disk and clock, which
// starts just after 09:00 UTC on 2027-03-01.
import json
import server/scenarios { Reply, TestClient, anonymous, as_user }
import ./draft { Draft }
import ./main

pub fn with_server(scene: fn()) {
  settings = ["PUBLISHER_NAME=pia", "PUBLISHER_PASSWORD=pia password"]
  scenarios.run(main.main, settings: settings, scene)
}

pub fn signed_in(name: Str) -> TestClient {
  as_user(name)
    .with_login(anonymous().post("/login", "name={name}&password={name}+password", :form))
}

pub fn publisher() -> TestClient { signed_in("pia") }

// Returns the new member's id.
pub fn sign_up(name: Str) -> Text {
  anonymous().post("/join", "name={name}&password={name}+password", :form).text_at("id")
}

pub fn give_role(staff: TestClient, id: Str, role: Str) -> Reply {
  staff.put("/members/{id}/role", "\{\"role\":\"{role}\"}")
}

pub fn member(name: Str, role: Str) -> TestClient {
  expect give_role(publisher(), sign_up(name), role).status() == 200
  signed_in(name)
}

// Returns the puzzle's id.
pub fn add_puzzle(setter: TestClient, draft: Draft) -> Text {
  setter.post("/puzzles", json.encode(draft)).text_at("id")
}
