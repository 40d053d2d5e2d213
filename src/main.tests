// These tests run the real server on a simulated network, disk and clock, which starts just after
// 09:00 UTC on 2027-03-01.
import server/scenarios { TestClient, anonymous, as_user }

fn with_server(scene: fn()) {
  scenarios.run(main, settings: ["PUBLISHER_NAME=pia", "PUBLISHER_PASSWORD=pia password"], scene)
}

fn log_in(name: Str) -> TestClient {
  as_user(name)
    .with_login(anonymous().post("/login", "name={name}&password={name}+password", :form))
}

test "the publisher can plan an issue, and a visitor can't" with scenarios {
  with_server(() => {
    issue = `{"title":"Nr 1","planned_at":"2027-03-08T06:00:00+01:00"}`
    expect log_in("pia").post("/issues", issue).text_at("planned_at") == "2027-03-08T05:00:00.000Z"

    expect anonymous().post("/issues", issue).status() == 401
    _ = anonymous().post("/join", "name=vera&password=vera+password", :form)
    expect log_in("vera").post("/issues", issue).status() == 403
  })
}
