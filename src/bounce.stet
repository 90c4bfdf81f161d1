// Finds the delivery status in a bounce, which is a multipart/report message (RFC 6522).
//
// Only the message's own parts count. A bounce usually encloses the mail that it's about, and
// anything that looks like a report in there, or in the text for people, isn't this report.
import extra/mime
import ./delivery_status { Entry }
import ./unreadable { Unreadable }

const separators = ascii_set("; ")
const name_bytes = ascii_set_where(c => c.is_letter() or c.is_digit() or "-_.".has(c))

pub type Reading = entries(List<Entry>) | unreadable(Unreadable)

pub fn read_report(message: [u8]) -> Reading {
  :entries(read_entries(message) catch reason { return :unreadable(reason) })
}

fn read_entries(message: [u8]) -> List<Entry> fails Unreadable {
  delivery_status.parse(status_body(message).utf8_lossy())
}

fn status_body(message: [u8]) -> List<u8> fails Unreadable {
  // With this depth, a part that has parts of its own is read as one opaque body.
  var reader = mime.Reader.new(mime.Limits { max_depth: 1 })
  reader.push(message)
  reader.end_input()
  if not (next_event(edit reader) is some(:headers) and is_report(reader.headers())) {
    fail Unreadable.not_a_report
  }

  // With two Content-Types, the boundary that's used could be an enclosed report's.
  header = reader.headers()
  if header.get_all("content-type").size > 1 { fail Unreadable.damaged_mime }

  var body: List<u8>? = none, lead_size = 0, ending_size = 0
  while next_event(edit reader) is some(event) {
    size = reader.event_bytes().size
    ending_size = if event is :other { ending_size + size } else { 0 }
    if event is :headers and reader.headers().content_type() == "message/delivery-status" {
      if body is not none { fail Unreadable.several_status_parts }
      body = decode_body(edit reader)
    }

    if body is none { lead_size += size }
  }

  if reader.saw_stray_line or reader.is_truncated() { fail Unreadable.damaged_mime }
  status = take body else fail Unreadable.no_status_part
  lead = message[header.raw.size..][..lead_size]
  ending = message.last_items(ending_size)
  if opens_another_report(lead) or closes_early(ending) { fail Unreadable.damaged_mime }
  status
}

// The lead is all that comes between the message's header and its status part. If another report
// begins there and hasn't had a status of its own, this one may be that report's.
fn opens_another_report(lead: [u8]) -> Bool {
  var open_reports = 0, is_in_content_type = false
  for line in lead.split('\n') {
    value = content_type_value(line, is_in_content_type)
    is_in_content_type = value is not none
    declared = value else continue
    if is_type(declared, "multipart/report") { open_reports += 1 }
    if is_type(declared, "message/delivery-status") and open_reports > 0 { open_reports -= 1 }
  }

  open_reports > 0
}

// What this line has of a Content-Type's value, if it begins that field or continues it. A field
// that's quoted in text counts too, even if it's indented.
fn content_type_value(line: [u8], follows_content_type: Bool) -> [u8]? {
  match line.cut(':') {
    (name, some(rest)) if name.trim().equals_no_case_ascii("content-type") => rest
    _ if follows_content_type and line.first() is some(' ' | '\t') => line
    else => none
  }
}

fn is_type(value: [u8], content_type: Str) -> Bool {
  value.trim_start().first_items(content_type.size).equals_no_case_ascii(content_type)
}

// The ending is all that follows the last part, so it begins with the closing boundary. If it has
// another, an enclosed message may have used the same one, and its parts been taken for this
// report's. The boundary isn't taken from the header, since reading it there may decode it.
fn closes_early(ending: [u8]) -> Bool {
  (closing, some(rest)) = ending.trim_start().cut('\n') else return false
  delimiter = closing.trim_end().strip_suffix("--") else closing
  rest.split('\n').any(line => line.starts_with(delimiter))
}

fn is_report(headers: mime.Headers) -> Bool {
  if headers.content_type() != "multipart/report" { return false }
  if headers.param_lossy("content-type", "report-type") is some(kind) {
    return kind.equals_no_case_ascii("delivery-status")
  }

  headers.get("content-type") is some(value) and not names_report_type(value.utf8_lossy())
}

// The library finds no parameter if it can't be decoded, or lacks its `=` or the `;` before it. So
// this looks for the name anywhere but in a comment, a quotation or another parameter's value.
fn names_report_type(content_type: Str) -> Bool {
  bare = delivery_status.without_comments(content_type) else content_type
  pieces = bare.replace(`\\`, "").replace(`\"`, "").split_text(`"`)
  unquoted = pieces.chunks(2).map(pair => pair[0]).join(";")
  words = unquoted.words().list().join(" ").replace("= ", "=").split_in(separators)
  words.any(word => word[..word.bytes.skip(0, name_bytes)].equals_no_case_ascii("report-type"))
}

// Reads the body of the part whose header was just read.
fn decode_body(edit reader: mime.Reader) -> List<u8> fails Unreadable {
  encoding = reader.headers().transfer_encoding()

  // This isn't one of MIME's encodings, and it can decode to 30 times its size.
  if encoding is :uuencode { fail Unreadable.bad_encoding }

  var decoder = mime.Decoder.new(encoding), body = List<u8>()
  while next_event(edit reader) is some(:body) { decoder.push(reader.event_bytes(), edit body) }
  decoder.end_strict(edit body) catch _ { fail Unreadable.bad_encoding }

  // Without its last encoded line the rest still decodes, and example.com may become example.co.
  if encoding is not :identity and not body.ends_with("\n") { fail Unreadable.bad_encoding }
  body
}

fn next_event(edit reader: mime.Reader) -> mime.Event? fails Unreadable {
  loop {
    return reader.next() catch problem {
      if problem is :too_deep { continue }
      fail Unreadable.damaged_mime
    }
  }
}
