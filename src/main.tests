// These tests run the real main on a simulated network, disk and clock.
import server/scenarios { anonymous, power_loss, start, stored_rows, Reply, TestClient }

with scenarios

const token = "a-token-for-the-tests"

fn with_server(scenario: fn()) {
  scenarios.run(main, settings: ["STAFF_TOKENS=pat:{token}", "--staff", "127.0.0.1:8090"], scenario)
}

fn pat() -> TestClient { anonymous().with_header("authorization", "Bearer {token}") }

fn put_list(list: Str) -> Reply { pat().put("/subscribers", list, :text) }

// ## The subscriber list

test "a new list replaces the old one, and survives a power failure" {
  with_server(() => {
    expect put_list("ann@example.com\nbo@example.com\n").int_at("subscribers") == 2
    expect put_list("bo@example.com\n").int_at("subscribers") == 1
    power_loss()
    start([])
    expect stored_rows("subscribers").size == 1
  })
}

test "a list with a bad line changes nothing" {
  with_server(() => {
    reply = put_list("ann@example.com\nbo\n")
    expect reply.status() == 400
    expect reply.text_at("error") == "line 2 isn't an e-mail address"
    expect stored_rows("subscribers").is_empty()
  })
}

test "every route needs a staff token" {
  with_server(() => {
    for stranger in [anonymous(), anonymous().with_header("authorization", "Bearer guess")] {
      expect stranger.put("/subscribers", "", :text).status() == 401
    }
  })
}
