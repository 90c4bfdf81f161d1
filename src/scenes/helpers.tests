// What the scenes share. A scene runs the real main on a simulated network, disk and clock.
import json { Json }
import server/scenarios { as_user, close, connect_to, write_bytes, Reply, TestClient }
import ../main

// ## The server

pub const token = "a-token-for-the-tests"
const sams_token = "another-token-for-the-tests"
pub const one = "one@mag.example"
pub const two = "two@mag.example"

pub const server_settings: List<Text> = [
  "--listen",
  "127.0.0.1:2424",
  "--staff",
  "127.0.0.1:8090",
  "--mailbox",
  one,
  "--mailbox",
  two,
  "STAFF_TOKENS=pat:{token},sam:{sams_token}",
]

pub fn with_server(scenario: fn()) {
  scenarios.run(main.main, settings: server_settings.map(setting => setting[..]), scenario)
}

// ## The mail system

// Sends text on the named connection, which stays open, and returns the lines that come back.
pub fn send(connection: Str, text: Str) -> List<Text> {
  write_bytes(connection, text, 5s).bytes().utf8_lossy().lines().map(line => Text(line))
}

pub fn codes(replies: [Text]) -> Text { replies.map(reply => Text(reply.first_bytes(3))).join(" ") }

// Opens a connection, and gets as far as the 354 that asks for the message.
pub fn begin_message(connection: Str, recipients: [Str], sender: Str = "") {
  connect_to(connection, 2424)
  expect codes(send(connection, "")) == "220"
  rcpt_lines = recipients.map(recipient => "RCPT TO:<{recipient}>\r\n").join("")
  replies = send(connection, "LHLO mx.example\r\nMAIL FROM:<{sender}>\r\n{rcpt_lines}DATA\r\n")
  expect codes(replies).ends_with("354")
}

// Returns the final replies without what follows the recipient.
pub fn end_message(connection: Str, message: Str) -> List<Text> {
  send(connection, "{message}.\r\n").map(reply => "{reply.cut('>').0}>")
}

// Delivers a message on a new connection, and returns the id that it was saved under.
pub fn deliver(message: Str, mailbox: Str = one, sender: Str = "") -> Text {
  begin_message("mx", [mailbox], sender)
  [reply] = send("mx", "{message}.\r\n") else panic("one recipient gets one reply")
  close("mx")
  reply.strip_prefix("250 2.0.0 <{mailbox}> Saved as report ") else panic("the report wasn't saved")
}

// Sends that many different bounces in free text, on one connection.
pub fn deliver_many(count: Int) {
  begin_message("mx", [one])
  for i in 0..count {
    expect codes(send("mx", "{i}\r\n.\r\nMAIL FROM:<>\r\nRCPT TO:<{one}>\r\nDATA\r\n"))
      == "250 250 250 354"
  }

  close("mx")
}

// ## Staff

pub fn pat() -> TestClient {
  as_user("pat").with_header("authorization", "Bearer {token}")
}

pub fn sam() -> TestClient {
  as_user("sam").with_header("authorization", "Bearer {sams_token}")
}

pub fn put_list(list: Str) -> Reply { pat().put("/subscribers", list, :text) }

pub fn mailing_list() -> Text { pat().get("/mailing-list").body }

pub fn standing(address: Str) -> Reply { pat().get("/standing?address={address.percent_encode()}") }

pub fn lift(address: Str) -> Reply {
  pat().delete("/suspensions?address={address.percent_encode()}")
}

pub fn report_ids() -> List<Text> {
  page = pat().get("/reports")
  List.filled_by(page.int_at("reports.size"), i => page.text_at("reports.{i}.id"))
}

pub fn newest_message() -> Text {
  pat().get("/reports/{pat().get("/reports").text_at("reports.0.id")}").body
}

pub fn last_received() -> Text { pat().get("/reports").text_at("reports.0.received") }

pub fn expect_newest_report(is_readable: Bool, suspended: Int) {
  page = pat().get("/reports")
  expect page.json_at("reports.0").contains(`"unreadable"`) != is_readable
  expect page.int_at("reports.0.suspended") == suspended
}

pub const far_future = "2100-01-01T00:00:00Z"

pub fn clear_out(before: Str) -> Reply { pat().delete("/reports?before={before.percent_encode()}") }

// ## The history

// An event as staff get it.
pub data SeenEvent {
  at: Text,
  outcome: Text,
  address: Text? = none,
  original: Text? = none,
  action: Text? = none,
  status: Text,
  diagnostic: Text? = none,
  report: Text,
  by: Text? = none,
  note: Text? = none,
}

pub SeenEvent is Json { null_is_none = false }  // A field with no value has to be left out.

pub fn events_in(page: Reply) -> List<SeenEvent> {
  json.decode<List<SeenEvent>>(page.json_at("events"))
}

pub fn history(query: Str = "") -> List<SeenEvent> { events_in(pat().get("/history?{query}")) }

pub fn outcomes(query: Str = "") -> List<Text> { history(query).map(event => event.outcome) }

// This uses only what staff are shown, and not the model.
pub fn expect_history_to_explain(address: Str) {
  last = history("address={address}").first_where(event => {
    event.address == address and event.outcome is "suspended" | "lifted"
  })

  page = standing(address)
  expect page.body.contains(`"suspension"`) == (last?.outcome == "suspended")
  if last is some(event) and event.outcome == "suspended" {
    expect page.text_at("suspension.since") == event.at
    expect page.text_at("suspension.status") == event.status
    expect page.text_at("suspension.report") == event.report
    if event.diagnostic is some(text) { expect page.text_at("suspension.diagnostic") == text }
  }
}
