// Entries that have an Original-Recipient.
import server/scenarios
import ../samples { all_three, alumnus, ann, ann_and_bo, bo, cy, entry, original_recipient, report }
import ./helpers {
  deliver, expect_newest_report, history, mailing_list, pat, put_list, two, with_server, SeenEvent,
}

with scenarios

const forward_refused = original_recipient("rfc822; {alumnus}") + entry(ann, "failed", "5.7.1")

test "a reminder that's forwarded to another subscriber, and refused there, suspends neither" {
  with_server(() => {
    _ = put_list(all_three)
    _ = deliver(report([
      forward_refused,
      original_recipient("rfc822; {ann}") + entry(ann, "delivered", "2.0.0"),
    ]))
    expect_newest_report(is_readable: true, suspended: 0)
    expect mailing_list() == all_three
  })
}

test "a forwarded entry is nobody's reason, and its report's other entries count as usual" {
  with_server(() => {
    _ = put_list(all_three)
    _ = deliver(report([
      forward_refused,
      original_recipient("rfc822; {ann}") + entry(ann, "failed", "5.1.1"),
      entry(cy, "failed", "5.2.1"),
    ]))
    expect_newest_report(is_readable: true, suspended: 2)
    page = pat().get("/suspensions")
    expect page.text_at("suspensions.0.address") == ann
    expect page.text_at("suspensions.0.status") == "5.1.1"
    expect page.text_at("suspensions.1.address") == cy
    expect page.text_at("suspensions.1.status") == "5.2.1"
    expect mailing_list() == "{alumnus}\n"
  })
}

// Lists Ann and Bo, and reports that Ann failed with that Original-Recipient, and that Bo is
// delayed. Returns Ann's event.
fn deliver_anns_failure(original: Str) -> SeenEvent {
  _ = put_list(ann_and_bo)
  _ = deliver(report([
    original_recipient(original) + entry(ann, "failed", "5.1.1"),
    entry(bo, "delayed", "4.4.1"),
  ]))
  [_, event] = history() else panic("two entries make two events")
  expect event.address == ann
  event
}

test "an original recipient that's another address, listed or not and of any type, suspends nobody" {
  with_server(() => {
    (original, address) = each(
      ("rfc822; Ann@example.com", "Ann@example.com"),
      ("RFC822;<gone@else.EXAMPLE> (old)", "gone@else.example"),
      ("utf-8; bo@example.com", bo),
      ("<bo@example.com>", bo),
      ("bo@example.com", bo),
    )
    event = deliver_anns_failure(original)
    expect event.outcome == "forwarded" and event.original == address
    expect_newest_report(is_readable: true, suspended: 0)
    expect mailing_list() == ann_and_bo
  })
}

test "an original recipient that has an @ but can't be read is someone else's" {
  with_server(() => {
    original = each("rfc822; bö@example.com", "rfc822; bo@[192.0.2.1]", "rfc822; {bo} (open")
    event = deliver_anns_failure(original)
    expect event.outcome == "forwarded" and event.original is none
    expect_newest_report(is_readable: true, suspended: 0)
    expect mailing_list() == ann_and_bo
  })
}

test "an original recipient that's the final one in any form, or has no @, doesn't stop a suspension" {
  with_server(() => {
    original = each(
      `RFC822;<"ann"@EXAMPLE.com> (Ann)`,
      "utf-8; {ann}",
      "<ann@EXAMPLE.com>",
      "x400; /G=Ann/",
      "ann",
    )
    event = deliver_anns_failure(original)
    expect event.outcome == "suspended" and event.original is none
    expect_newest_report(is_readable: true, suspended: 1)
    expect mailing_list() == "{bo}\n"
  })
}
