// These tests run the real main on a simulated network, disk and clock.
import server/scenarios { TestClient, anonymous }

with scenarios

const token = "0123456789abcdef0123456789abcdef"

fn with_server(scenario: fn()) {
  scenarios.run(
    main,
    settings: ["--http", "127.0.0.1:8090", "OPERATOR_TOKENS=ann:{token}"],
    scenario,
  )
}

fn operator() -> TestClient { anonymous().with_header("authorization", "Bearer {token}") }

test "only an operator can read the log" {
  with_server(() => {
    expect operator().get("/events").body == `{"entries":[],"next":0}`
    expect operator().get("/events?limit=1001").status() == 400
    expect anonymous().get("/events").status() == 401
    expect anonymous().with_header("authorization", "Bearer wrong").get("/events").status() == 401
  })
}
