// The people, lists and bounces that tests share.

pub const ann = "ann@example.com"
pub const bo = "bo@example.com"
pub const cy = "cy@example.com"
pub const alumnus = "bo@alumni.example"

pub const ann_and_bo = "{ann}\n{bo}\n"
pub const all_three = "{ann}\n{alumnus}\n{cy}\n"

const sample_file: Str = embed "../sample.eml"

// README.md's example, in which Ann failed with 5.1.1 and Bo is delayed.
pub const sample = sample_file.replace("\n", "\r\n")

pub fn sample_with_text(text: Str) -> Text {
  sample.replace("Your reminder didn't reach everyone.", text)
}

// The preamble comes before the first boundary.
pub fn sample_with_preamble(text: Str) -> Text {
  sample.replace("boundary=b\r\n\r\n", "boundary=b\r\n\r\n{text}")
}

// A part that encloses this message.
pub fn attached(message: Str) -> Text { "Content-Type: message/rfc822\r\n\r\n{message}" }

// The start of a report whose first part encloses this message, and whose boundary is the sample's.
pub fn cut_short_after(enclosed: Str) -> Text {
  "Content-Type: multipart/report; report-type=delivery-status; boundary=b\r\n\r\n"
    + "--b\r\n{attached(enclosed)}"
}

pub fn entry(recipient: Str, action: Str, status: Str) -> Text {
  "Final-Recipient: rfc822; {recipient}\r\nAction: {action}\r\nStatus: {status}\r\n"
}

// The field that says whom the mail was first addressed to, which may go anywhere in an entry.
pub fn original_recipient(value: Str) -> Text { "Original-Recipient: {value}\r\n" }

pub fn status_part(entries: [Text]) -> Text {
  "Content-Type: message/delivery-status\r\n\r\nReporting-MTA: dns; mx.example\r\n\r\n"
    + entries.join("\r\n")
}

pub fn report_of_parts(parts: [Text], boundary: Str = "outer") -> Text {
  "Content-Type: multipart/report; report-type=delivery-status; boundary={boundary}\r\n\r\n"
    + parts.map(part => "--{boundary}\r\n{part}\r\n").join("")
    + "--{boundary}--\r\n"
}

// Takes the report-type out of a message's header, and out of any report inside it.
pub fn without_report_type(message: Str) -> Text {
  message.replace("; report-type=delivery-status", "")
}

pub fn report(entries: [Text]) -> Text {
  report_of_parts(["\r\nYour mail wasn't delivered.\r\n", status_part(entries)])
}

pub const ann_failed = report([entry(ann, "failed", "5.1.1")])
pub const free_text = "Your mail bounced.\r\n"

// This is large enough that it has to wait for its turn to be saved.
pub fn large_report(address: Str) -> Text {
  report_of_parts(["\r\n{"x".repeat(1 << 20)}", status_part([entry(address, "failed", "5.1.1")])])
}

// Every text that's made of this many of the pieces.
pub fn all_texts(size: Int, pieces: [Str]) -> List<Text> {
  if size == 0 { return [""] }
  all_texts(size - 1, pieces).flat_map(text => pieces.map(last => text + last))
}
