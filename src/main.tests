// These tests run the real main on a simulated network, disk and clock.
import server/scenarios { run_command }
import ./samples {
  all_three, alumnus, ann, ann_and_bo, ann_failed, bo, cut_short_after, cy, entry, report,
  report_of_parts, sample, sample_with_original, sample_with_text, status_part, without_report_type,
}
import ./scenes/helpers {
  deliver, history, mailing_list, one, outcomes, pat, put_list, standing, token, two, with_server,
  SeenEvent,
}

with scenarios

// ## LMTP

test "the server doesn't start without valid mailboxes" {
  scenarios.run(main, autostart: false, settings: ["STAFF_TOKENS=pat:{token}"], () => {
    for mailboxes in ["", "--mailbox {one} --mailbox bounces"] {
      ended = run_command("--listen 127.0.0.1:2424 --staff 127.0.0.1:8090 {mailboxes}")
      expect ended.exit_code == 2 and ended.stderr.contains("--mailbox")
    }
  })
}

// ## Forwarded reminders

fn ann_entry(original: Str, action: Str, status: Str) -> Text {
  "Original-Recipient: {original}\r\n" + entry(ann, action, status)
}

const forward_refused = ann_entry("rfc822; {alumnus}", "failed", "5.7.1")

// Delivers a message while all three are listed, and checks what staff are told of it.
fn expect_report(message: Str, is_readable: Bool, suspended: Int) {
  _ = put_list(all_three)
  _ = deliver(message)
  page = pat().get("/reports")
  expect page.json_at("reports.0").contains(`"unreadable"`) != is_readable
  expect page.int_at("reports.0.suspended") == suspended
}

test "a reminder that's forwarded to another subscriber, and refused there, suspends neither" {
  with_server(() => {
    message = report([forward_refused, ann_entry("rfc822; {ann}", "delivered", "2.0.0")])
    expect_report(message, is_readable: true, suspended: 0)
    expect mailing_list() == all_three
  })
}

test "the report's other entries count as usual, and the forwarded one is nobody's reason" {
  with_server(() => {
    message = report([
      forward_refused,
      ann_entry("rfc822; {ann}", "failed", "5.1.1"),
      entry(cy, "failed", "5.2.1"),
    ])
    expect_report(message, is_readable: true, suspended: 2)
    page = pat().get("/suspensions")
    expect page.text_at("suspensions.0.address") == ann
    expect page.text_at("suspensions.0.status") == "5.1.1"
    expect page.text_at("suspensions.1.address") == cy
    expect page.text_at("suspensions.1.status") == "5.2.1"
    expect mailing_list() == "{alumnus}\n"
  })
}

test "an original recipient that's another address suspends nobody, though it isn't listed" {
  with_server(() => {
    original = each("rfc822; Ann@example.com", "RFC822;<gone@else.EXAMPLE> (old)")
    expect_report(report([ann_entry(original, "failed", "5.1.1")]), is_readable: true, suspended: 0)
    expect mailing_list() == all_three
  })
}

test "one that's the same address, or isn't one, doesn't stop a suspension" {
  with_server(() => {
    original = each(`RFC822;<"ann"@EXAMPLE.com> (Ann)`, "x400; /G=Ann/", "ann")
    expect_report(report([ann_entry(original, "failed", "5.1.1")]), is_readable: true, suspended: 1)
    expect mailing_list() == "{alumnus}\n{cy}\n"
  })
}

// Delivers the sample with that Original-Recipient in Ann's entry, and returns the entry's event.
fn anns_event(original: Str) -> SeenEvent {
  _ = put_list(ann_and_bo)
  _ = deliver(sample_with_original(original))
  [_, event] = history() else panic("two entries make two events")
  expect event.address == ann
  event
}

test "an original recipient is read whatever its type, or with none" {
  with_server(() => {
    event = anns_event(each("utf-8; {bo}", "<{bo}>", bo))
    expect event.outcome == "forwarded" and event.original == bo
    expect mailing_list() == ann_and_bo
  })
}

test "one that has an @ but can't be read is someone else's" {
  with_server(() => {
    event =
      anns_event(each("rfc822; bö@example.com", "rfc822; bo@[192.0.2.1]", "rfc822; {bo} (open"))
    expect event.outcome == "forwarded" and event.original is none
    expect mailing_list() == ann_and_bo
  })
}

test "one that's Ann in any form, or has no @, leaves the failure hers" {
  with_server(() => {
    event = anns_event(each("utf-8; {ann}", "<ann@EXAMPLE.com>", "x400; /G=Ann/", "ann"))
    expect event.outcome == "suspended" and event.original is none
    expect mailing_list() == "{bo}\n"
  })
}

// ## Reports with no report-type

const untyped = without_report_type(
  report_of_parts([status_part([entry(cy, "failed", "5.1.1"), entry(ann, "failed", "4.4.7")])], "b")
)

test "a report with no report-type is read like any other" {
  with_server(() => {
    expect_report(untyped, is_readable: true, suspended: 1)
    expect mailing_list() == "{ann}\n{alumnus}\n"
  })
}

test "it's unreadable with a wrong or empty report-type, another type or no closing boundary" {
  with_server(() => {
    message = each(
      untyped.replace("boundary=b", "boundary=b; report-type=disposition-notification"),
      untyped.replace("boundary=b", `boundary=b; report-type=""`),
      untyped.replace("multipart/report", "multipart/mixed"),
      untyped.replace("--b--\r\n", ""),
    )
    expect_report(message, is_readable: false, suspended: 0)
    expect mailing_list() == all_three
  })
}

test "it's unreadable if its only status is in a report that it encloses" {
  with_server(() => {
    message = "Content-Type: multipart/report; boundary=b\r\n\r\n"
      + "--b\r\nContent-Type: message/rfc822\r\n\r\n{ann_failed}\r\n--b--\r\n"
    expect_report(message, is_readable: false, suspended: 0)
    expect mailing_list() == all_three
  })
}

// ## Words in a bounce's text

test "a sound report is read, though a line of its text begins with its type" {
  with_server(() => {
    _ = put_list(ann_and_bo)
    _ = deliver(
      each(
        sample_with_text("This notice is in the\r\nmultipart/report format."),
        sample_with_text("This notice is in the\r\n  multipart/report format."),
        sample.replace(
          "boundary=b\r\n\r\n",
          "boundary=b\r\n\r\nMultipart/report message follows.\r\n",
        ),
      )
    )
    expect standing(ann).text_at("suspension.status") == "5.1.1"
    expect outcomes() == ["not-permanent", "suspended"]
  })
}

test "an enclosed report isn't read, though a line of its text begins with a status's type" {
  with_server(() => {
    _ = put_list(ann_and_bo)
    _ = deliver(
      cut_short_after(
        each(
          sample,
          sample.replace("Content-Type: multipart", "Content-Type:\r\n multipart"),
          sample_with_text("The details are in the\r\nmessage/delivery-status part."),
        )
      )
    )
    expect pat().get("/reports").text_at("reports.0.unreadable").contains("damaged")
    expect history().is_empty() and mailing_list() == ann_and_bo
  })
}
