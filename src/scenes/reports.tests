// How reports are saved, and what staff see of them.
import server/scenarios { close, power_loss, start }
import ../samples { ann, ann_and_bo, ann_failed, bo, free_text }
import ./helpers {
  begin_message, codes, deliver, end_message, expect_history_to_explain, history, mailing_list,
  newest_message, one, outcomes, pat, put_list, report_ids, send, two, with_server,
}

with scenarios

test "staff can list the reports, see why one was unreadable, and download it" {
  with_server(() => {
    _ = put_list(ann_and_bo)
    first = deliver(ann_failed)
    second = deliver("Subject: Café closed\r\n\r\nBack soon.\r\n", two)

    page = pat().get("/reports")
    expect page.text_at("reports.0.id") == second and page.text_at("reports.0.mailboxes.0") == two
    expect page.text_at("reports.0.unreadable").contains("isn't a multipart/report")
    expect page.text_at("reports.1.id") == first and page.int_at("reports.1.suspended") == 1
    expect pat().get("/reports/{first}").body == ann_failed
    expect newest_message() == "Subject: Café closed\r\n\r\nBack soon.\r\n"
    expect pat().get("/reports/unknown").status() == 404
  })
}

test "a report is downloaded as an attachment that's named after its id" {
  with_server(() => {
    id = deliver(ann_failed)
    download = pat().get("/reports/{id}")
    expect download.bytes() == ann_failed
    expect download.header("content-type") == "message/rfc822"
    expect download.header("content-disposition")
      == "attachment; filename=\"{id}.eml\"; filename*=UTF-8''{id}.eml"
  })
}

test "reports are listed a page at a time, and one that arrives between pages moves none" {
  with_server(() => {
    ids = List.filled_by(101, i => deliver("{i}\r\n"))
    expect report_ids() == ids[1..].reversed()
    cursor = pat().get("/reports").text_at("next")

    _ = deliver(free_text)
    second = pat().get("/reports?cursor={cursor}")
    expect second.int_at("reports.size") == 1 and second.text_at("reports.0.id") == ids[0]
    expect not second.body.contains(`"next"`)
  })
}

test "a report keeps the sender that its message first came from" {
  with_server(() => {
    id = deliver("hello\r\n", sender: "daemon@mx.example")
    expect deliver("hello\r\n", sender: "") == id
    page = pat().get("/reports")
    expect report_ids() == [id] and page.int_at("reports.0.deliveries") == 2
    expect page.text_at("reports.0.sender") == "daemon@mx.example"

    _ = deliver(free_text, sender: "")
    expect pat().get("/reports").json_at("reports.0.sender") == `""`
  })
}

test "a message that's sent again is saved once, and doesn't undo a lifted suspension" {
  with_server(() => {
    _ = put_list(ann_and_bo)
    id = deliver(ann_failed)
    expect pat().delete("/suspensions/{ann}").status() == 204
    start([])
    for mailbox in [one, two] { expect deliver(ann_failed, mailbox) == id }

    expect mailing_list() == ann_and_bo
    page = pat().get("/reports")
    expect page.int_at("reports.0.deliveries") == 3
    expect page.json_at("reports.0.mailboxes") == `["one@mag.example","two@mag.example"]`
  })
}

// Each run has a different fault inside `simulate`: a crash, a power loss, a full disk or a failed
// sync, at each write and sync in turn.
test "whatever fails, a confirmed report is kept, and it's saved with its suspension or not at all" {
  with_server(() => {
    _ = put_list(ann_and_bo)
    begin_message("mx", [one, two])
    var lines = simulate(() => send("mx", "{ann_failed}.\r\n"))

    // One of the faults is SIGTERM, and its notice comes after the final replies.
    if lines.size == 3 and lines[2] == "421 4.3.2 Shutting down, try again later" {
      _ = lines.pop()
    }

    replies = codes(lines)
    expect replies is "250 250" | "451 451" | ""

    power_loss()
    start([])
    if pat().get("/reports").json_at("reports") == "[]" {
      expect replies != "250 250" and mailing_list() == ann_and_bo
      expect history().is_empty()
    } else {
      expect newest_message() == ann_failed and mailing_list() == "{bo}\n"
      expect outcomes() == ["suspended"]
    }

    // The mail system may try again, and that ends the same way whatever happened before.
    close("mx")
    id = deliver(ann_failed)
    expect pat().get("/suspensions").text_at("suspensions.0.report") == id
    expect outcomes() == ["suspended"]
    expect_history_to_explain(ann)
  })
}

// ## A report's mailboxes

test "a report lists a mailbox once, however it was spelled" {
  with_server(() => {
    for spelling in [one, "One@mag.example", `"one"@MAG.example`] {
      _ = deliver("hi\r\n", spelling)
    }

    expect pat().get("/reports").json_at("reports.0.mailboxes") == `["one@mag.example"]`
  })
}

data Spelling { is_first: Bool, capitals: u16, is_quoted: Bool }

fn Spelling.mailbox(self) -> Str {
  if @is_first { one } else { two }
}

fn Spelling.written(self) -> Text {
  var text = ""
  for i, c in @mailbox().char_list() {
    text.add(if (Int(@capitals) >> i) % 2 == 1 { "{c}".upper_ascii() } else { "{c}" })
  }

  if @is_quoted { "\"{text.replace("@", "\"@")}" } else { text }
}

type Spellings = List<Spelling> where 1 <= it.size <= 4
type Deliveries = List<Spellings> where 1 <= it.size <= 3

test "however often it's sent, a report lists just the server's mailboxes that it reached" (
  deliveries: Deliveries,
) {
  with_server(() => {
    var reached = List<Text>()
    for spellings in deliveries {
      recipients = spellings.map(spelling => spelling.written())
      begin_message("mx", recipients.map(recipient => recipient[..]))
      expect end_message("mx", "hi\r\n") == recipients.map(recipient => "250 2.0.0 <{recipient}>")
      close("mx")

      for spelling in spellings { reached.push_unique("\"{spelling.mailbox()}\"") }
      expect pat().get("/reports").json_at("reports.0.mailboxes") == "[{reached.join(",")}]"
    }
  })
}
