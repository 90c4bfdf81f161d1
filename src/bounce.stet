// Finds the delivery status in a bounce, which is a multipart/report message (RFC 6522).
//
// Only the message's own parts count. A bounce usually encloses the mail that it's about, and
// anything that looks like a report in there, or in the text for people, isn't this report.
import extra/mime
import ./comments { without_comments }
import ./delivery_status { Entry }
import ./unreadable { Unreadable }

const separators = ascii_set("; ")
const name_bytes = ascii_set_where(c => c.is_letter() or c.is_digit() or "-_.".has(c))

pub type Reading = entries(List<Entry>) | unreadable(Unreadable)

pub fn read_report(message: [u8]) -> Reading {
  :entries(read_entries(message) catch reason { return :unreadable(reason) })
}

fn read_entries(message: [u8]) -> List<Entry> fails Unreadable {
  delivery_status.parse(status_body(message).utf8_lossy())
}

fn status_body(message: [u8]) -> List<u8> fails Unreadable {
  var reader = open_report(message)
  Sections { lead, status, ending } = read_sections(edit reader, message)
  if opens_another_report(lead) or closes_early(ending) { fail Unreadable.damaged_mime }
  status
}

// ## The header

// Returns a reader that has just read the message's header, if that's a delivery report's.
fn open_report(message: [u8]) -> mime.Reader fails Unreadable {
  // With this depth, a part that has parts of its own is read as one opaque body.
  var reader = mime.Reader.new(mime.Limits { max_depth: 1 })
  reader.push(message)
  reader.end_input()
  if not (next_event(edit reader) is some(:headers) and is_report(reader.headers())) {
    fail Unreadable.not_a_report
  }

  // With two Content-Types, the boundary that's used could be an enclosed report's.
  if reader.headers().get_all("content-type").size > 1 { fail Unreadable.damaged_mime }
  reader
}

fn is_report(headers: mime.Headers) -> Bool {
  if headers.content_type() != "multipart/report" { return false }
  if headers.param_lossy("content-type", "report-type") is some(kind) {
    return kind.equals_no_case_ascii("delivery-status")
  }

  // A report-type may be left out, but one that's damaged mustn't pass for that.
  headers.get("content-type") is some(value) and not names_report_type(value.utf8_lossy())
}

// The library finds no parameter if it can't be decoded, or lacks its `=` or the `;` before it. So
// this looks for the name anywhere but in a comment, a quotation or another parameter's value.
fn names_report_type(content_type: Str) -> Bool {
  // If a comment or a quotation is left open, the comments are searched too.
  bare = without_comments(content_type) else content_type
  parameters = join_values_to_names(without_quotations(bare))
  parameters.split_in(separators).any(word => has_name(word, "report-type"))
}

// Puts a `;` in place of each quotation, so `a="b"c` becomes `a=;c`.
fn without_quotations(text: Str) -> Text {
  // Once the escapes are gone, every quote begins or ends a quotation. So the pieces between them
  // come in pairs, and the first of each is outside.
  pieces = text.replace(`\\`, "").replace(`\"`, "").split_text(`"`)
  pieces.chunks(2).map(pair => pair[0]).join(";")
}

// Leaves one space between words, and none after an `=`, so that a value never begins a word.
fn join_values_to_names(text: Str) -> Text { text.words().list().join(" ").replace("= ", "=") }

// A parameter's name ends at the first byte that a name can't have, such as `=`, `*` or `:`.
fn has_name(word: Str, name: Str) -> Bool {
  word[..word.bytes.skip(0, name_bytes)].equals_no_case_ascii(name)
}

// ## The parts

type Sections {
  lead: [u8],        // all that comes between the message's header and its status part
  status: List<u8>,  // that part's body, decoded
  ending: [u8],      // all that follows the last part, which begins with the closing boundary
}

// Reads the rest of the message, which has to be whole and have just one status part.
fn read_sections(edit reader: mime.Reader, message: [u8]) -> Sections fails Unreadable {
  header_size = reader.headers().raw.size
  var status: List<u8>? = none, lead_size = 0, ending_size = 0
  while next_event(edit reader) is some(event) {
    size = reader.event_bytes().size
    if event is :headers and reader.headers().content_type() == "message/delivery-status" {
      if status is not none { fail Unreadable.several_status_parts }
      status = decode_body(edit reader)
    }

    // The lead is every event before the status. The ending is the last run of those that belong to
    // no part, which the reader calls :other.
    if status is none { lead_size += size }
    ending_size = if event is :other { ending_size + size } else { 0 }
  }

  if reader.saw_stray_line or reader.is_truncated() { fail Unreadable.damaged_mime }
  Sections {
    status: take status else fail Unreadable.no_status_part,
    lead: message[header_size..][..lead_size],
    ending: message.last_items(ending_size),
  }
}

// Reads the body of the part whose header was just read.
fn decode_body(edit reader: mime.Reader) -> List<u8> fails Unreadable {
  encoding = reader.headers().transfer_encoding()

  // This isn't one of MIME's encodings, and it can decode to 30 times its size.
  if encoding is :uuencode { fail Unreadable.bad_encoding }

  var decoder = mime.Decoder.new(encoding), body = List<u8>()
  while next_event(edit reader) is some(:body) { decoder.push(reader.event_bytes(), edit body) }
  decoder.end_strict(edit body) catch _ { fail Unreadable.bad_encoding }

  // Without its last encoded line the rest still decodes, and example.com may become example.co.
  if encoding is not :identity and not body.ends_with("\n") { fail Unreadable.bad_encoding }
  body
}

fn next_event(edit reader: mime.Reader) -> mime.Event? fails Unreadable {
  loop {
    return reader.next() catch problem {
      if problem is :too_deep { continue }
      fail Unreadable.damaged_mime
    }
  }
}

// ## Signs that an enclosed report has passed for this one

// If another report begins in the lead and has no status of its own there, the status that was
// found may be that report's.
fn opens_another_report(lead: [u8]) -> Bool {
  var open_reports = 0, is_in_content_type = false
  for line in lead.split('\n') {
    value = content_type_value(line, is_in_content_type)
    is_in_content_type = value is not none
    declared = value else continue
    if begins_with_type(declared, "multipart/report") { open_reports += 1 }
    if begins_with_type(declared, "message/delivery-status") and open_reports > 0 {
      open_reports -= 1
    }
  }

  open_reports > 0
}

// What this line has of a Content-Type's value, if it begins that field or continues it. A field
// that's quoted in text counts too, even if it's indented.
fn content_type_value(line: [u8], follows_content_type: Bool) -> [u8]? {
  match line.cut(':') {
    (name, some(rest)) if name.trim().equals_no_case_ascii("content-type") => rest
    _ if follows_content_type and line.first() is some(' ' | '\t') => line
    else => none
  }
}

// Whatever follows the type is ignored, so multipart/reports counts as multipart/report.
fn begins_with_type(value: [u8], content_type: Str) -> Bool {
  value.trim_start().first_items(content_type.size).equals_no_case_ascii(content_type)
}

// If the boundary comes again after the closing one, an enclosed message may have used it too, and
// its parts been taken for this report's. The boundary isn't taken from the header, since reading
// it there may decode it.
fn closes_early(ending: [u8]) -> Bool {
  (closing, some(rest)) = ending.trim_start().cut('\n') else return false
  delimiter = closing.trim_end().strip_suffix("--") else closing
  rest.split('\n').any(line => line.starts_with(delimiter))
}
