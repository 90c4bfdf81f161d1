// Finds the delivery status in a bounce, which is a multipart/report message (RFC 6522).
//
// Only the message's own parts count. A bounce usually encloses the mail that it's about, and
// anything that looks like a report in there, or in the text for people, isn't this report.
import extra/mime
import ./delivery_status { Entry }
import ./unreadable { Unreadable }

pub type Reading = entries(List<Entry>) | unreadable(Unreadable)

pub fn read_report(message: [u8]) -> Reading {
  :entries(read_entries(message) catch reason { return :unreadable(reason) })
}

fn read_entries(message: [u8]) -> List<Entry> fails Unreadable {
  delivery_status.parse(status_body(message).utf8_lossy())
}

fn status_body(message: [u8]) -> List<u8> fails Unreadable {
  // With this depth, a part that has parts of its own is read as one opaque body.
  var reader = mime.Reader.new(mime.Limits { max_depth: 1 })
  reader.push(message)
  reader.end_input()
  if not (next_event(edit reader) is some(:headers) and is_report(reader.headers())) {
    fail Unreadable.not_a_report
  }

  var body: List<u8>? = none
  while next_event(edit reader) is some(event) {
    if event is :headers and reader.headers().content_type() == "message/delivery-status" {
      if body is not none { fail Unreadable.several_status_parts }
      body = decode_body(edit reader)
    }
  }

  if reader.saw_stray_line or reader.is_truncated() { fail Unreadable.damaged_mime }
  body else fail Unreadable.no_status_part
}

fn is_report(headers: mime.Headers) -> Bool {
  headers.content_type() == "multipart/report"
    and headers.param_lossy("content-type", "report-type") is some(kind)
    and kind.equals_no_case_ascii("delivery-status")
}

// Reads the body of the part whose header was just read.
fn decode_body(edit reader: mime.Reader) -> List<u8> fails Unreadable {
  var decoder = mime.Decoder.new(reader.headers().transfer_encoding()), body = List<u8>()
  while next_event(edit reader) is some(:body) { decoder.push(reader.event_bytes(), edit body) }
  decoder.end_strict(edit body) catch _ { fail Unreadable.bad_encoding }
  body
}

fn next_event(edit reader: mime.Reader) -> mime.Event? fails Unreadable {
  loop {
    return reader.next() catch problem {
      if problem is :too_deep { continue }
      fail Unreadable.damaged_mime
    }
  }
}
