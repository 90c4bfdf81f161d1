import codec
import ./drawn_reports { diagnostic, Fates, Writer }
import ./samples { entry, report, report_of_parts, status_part }

const ann_delayed = entry("ann@example.com", "delayed", "4.4.1")
const bo_failed = entry("bo@example.com", "failed", "5.1.1")

fn statuses(message: Str) -> List<Text> { read_entries(message).map(found => found.status) }

test "a bounce as Postfix writes it is read" {
  message = """
    Return-Path: <>
    From: MAILER-DAEMON@mx.example (Mail Delivery System)
    Subject: Undelivered Mail Returned to Sender
    MIME-Version: 1.0
    Content-Type: Multipart/Report; report-type="Delivery-Status";
    \tboundary="4F2A1.1799211129/mx.example"

    This is a MIME-encapsulated message.

    --4F2A1.1799211129/mx.example
    Content-Type: text/plain; charset=us-ascii

    <bo@example.com>: host mail.example.com said: 550 5.1.1 User unknown

    --4F2A1.1799211129/mx.example
    Content-Description: Delivery report
    Content-Type: message/delivery-status

    Reporting-MTA: dns; mx.example
    X-Postfix-Sender: rfc822; bounces@mag.example

    Final-Recipient: rfc822; bo@example.com
    Original-Recipient: rfc822;bo@example.com
    Action: failed
    Status: 5.1.1
    Diagnostic-Code: smtp; 550 5.1.1 User
     unknown

    --4F2A1.1799211129/mx.example
    Content-Type: message/rfc822

    Subject: Time to renew
    this header is damaged
    Content-Type: multipart/alternative; boundary=cut

    --cut
    --4F2A1.1799211129/mx.example--

    """
  [found] = read_entries(message.replace("\n", each("\r\n", "\n"))) else panic("there's one entry")
  expect found.recipient is some(address) and address == "bo@example.com"
  expect found.action == :failed and found.status == "5.1.1"
  expect found.diagnostic == "smtp; 550 5.1.1 User unknown"
}

test "a report that's enclosed, nested or quoted isn't read" {
  inner = report_of_parts([status_part([bo_failed])], "inner")
  other = each("Content-Type: message/rfc822\r\n\r\n{inner}", inner, "\r\n{inner}")
  expect statuses(report_of_parts([other, status_part([ann_delayed]), other])) == ["4.4.1"]
  expect statuses(report_of_parts([other])) fails :no_status_part
}

test "a message that isn't a delivery report is unreadable" {
  whole = report([bo_failed])
  message = each(
    "",
    "Subject: Out of office\r\n\r\n{whole}",
    status_part([bo_failed]),
    whole.replace("multipart/report", "multipart/mixed"),
    whole.replace("=delivery-status", "=disposition-notification"),
  )
  expect statuses(message) fails :not_a_report
}

test "a report that's cut short anywhere is unreadable" {
  whole = report([bo_failed])
  expect statuses(whole) == ["5.1.1"]
  for size in 0..whole.trim_end().size { expect statuses(whole[..size]) fails _ }
}

test "a report with a wrong boundary, or two statuses, is unreadable" {
  expect statuses(report([bo_failed]).replace("=outer", "=other")) fails :damaged_mime
  expect statuses(report([bo_failed]).replace("; boundary=outer", "")) fails _
  expect statuses(report_of_parts([
    status_part([bo_failed]),
    status_part([ann_delayed]),
  ])) fails :several_status_parts
}

test "an encoded status is decoded" {
  header = "Content-Type: message/delivery-status\r\nContent-Transfer-Encoding:"
  body = codec.base64("Reporting-MTA: dns; mx.example\r\n\r\n{bo_failed}")
  expect statuses(report_of_parts(["{header} base64\r\n\r\n{body}"])) == ["5.1.1"]
  expect statuses(report_of_parts(["{header} rot13\r\n\r\n{body}"])) fails :bad_encoding
}

// ## Drawn reports

test "whatever the layout, each entry is read as it was written" (fates: Fates, seed: Int) {
  var writer = Writer(seed)
  for line_ending in ["\r\n", "\n"] {
    entries = read_entries(writer.report(fates).replace("\r\n", line_ending))
    expect entries.size == fates.size
    for position, fate in fates {
      expect fate.matches(position, entries[position])
      expect entries[position].diagnostic == diagnostic(position)
    }
  }
}
