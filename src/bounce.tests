import codec
import random
import tasks
import ./drawn_reports { decoy_report, diagnostic, Fate, Fates, Writer }
import ./samples {
  attached, cut_short_after, entry, report, report_of_parts, sample, sample_with_preamble,
  sample_with_text, status_part, without_report_type,
}

const ann_delayed = entry("ann@example.com", "delayed", "4.4.1")
const bo_failed = entry("bo@example.com", "failed", "5.1.1")

fn statuses(message: Str) -> List<Text> { read_entries(message).map(found => found.status) }

fn lines_of(message: Str) -> List<Text> { message.lines().map(line => Text(line)) }

type Damage = lost | moved | copied

fn damaged(take lines: List<Text>, damage: Damage, from: Int, to: Int) -> List<Text> {
  line = if damage is :copied { copy lines[from] } else { lines.remove(from) }
  if damage is not :lost { lines.insert(to, line) }
  lines
}

const own_part = status_part([
  entry("ann@example.com", "delayed", "4.1.0"),
  entry("bo@example.com", "failed", "5.1.1"),
])

fn encoded_report(encoding: Str, body: Str) -> Text {
  report_of_parts([
    "Content-Type: message/delivery-status\r\nContent-Transfer-Encoding: {encoding}\r\n\r\n{body}",
  ])
}

// ## Sound reports

test "a bounce as Postfix writes it is read" {
  message = """
    Return-Path: <>
    From: MAILER-DAEMON@mx.example (Mail Delivery System)
    Subject: Undelivered Mail Returned to Sender
    MIME-Version: 1.0
    Content-Type: Multipart/Report; report-type="Delivery-Status";
    \tboundary="4F2A1.1799211129/mx.example"

    This is a MIME-encapsulated message.

    --4F2A1.1799211129/mx.example
    Content-Type: text/plain; charset=us-ascii

    <bo@example.com>: host mail.example.com said: 550 5.1.1 User unknown

    --4F2A1.1799211129/mx.example
    Content-Description: Delivery report
    Content-Type: message/delivery-status

    Reporting-MTA: dns; mx.example
    X-Postfix-Sender: rfc822; bounces@mag.example

    Final-Recipient: rfc822; bo@example.com
    Original-Recipient: rfc822;bo@example.com
    Action: failed
    Status: 5.1.1
    Diagnostic-Code: smtp; 550 5.1.1 User
     unknown

    --4F2A1.1799211129/mx.example
    Content-Type: message/rfc822

    Subject: Time to renew
    this header is damaged
    Content-Type: multipart/alternative; boundary=cut

    --cut
    --4F2A1.1799211129/mx.example--

    """
  [found] = read_entries(message.replace("\n", each("\r\n", "\n"))) else panic("there's one entry")
  expect found.owner() is some(address) and address == "bo@example.com"
  expect found.action == :failed and found.status == "5.1.1"
  expect found.diagnostic == "smtp; 550 5.1.1 User unknown"
}

test "whatever the layout, each entry is read as it was written" (fates: Fates, seed: Int) {
  var writer = Writer(seed)
  for line_ending in ["\r\n", "\n"] {
    entries = read_entries(writer.report(fates).replace("\r\n", line_ending))
    expect entries.size == fates.size
    for position, fate in fates {
      found = entries[position]
      if fate.is_for_someone_else() {
        expect found.owner() is none
        expect found.action == fate.action and found.status == fate.status(position)
      } else {
        expect fate.matches(position, found)
      }

      expect found.final_recipient is some(address) and Text(address) == fate.person.address
      expect found.original_recipient.other_address().map(original => Text(original))
        == fate.other_addressee()
      expect found.diagnostic == diagnostic(position)
    }
  }
}

test "a report is read though it has text after its closing boundary" {
  expect statuses(report([bo_failed]) + "-- \r\nScanned at --outer\r\n") == ["5.1.1"]
}

// ## Encodings

test "an encoded status is decoded" {
  body = codec.base64("Reporting-MTA: dns; mx.example\r\n\r\n{bo_failed}")
  expect statuses(encoded_report("base64", body)) == ["5.1.1"]
  printable = "Reporting-MTA: dns; mx.example\r\n\r\n{bo_failed.replace("5.1.1", "=35.1=\r\n.1")}"
  expect statuses(encoded_report("quoted-printable", printable)) == ["5.1.1"]
  expect statuses(encoded_report("rot13", body)) fails :bad_encoding
}

test "an encoded status that stops partway through an address is unreadable" {
  cut = "Reporting-MTA: dns; mx.example\r\n\r\nAction: failed\r\nStatus: 5.1.1\r\n"
    + "Final-Recipient: rfc822; ann@example.co"
  message = each(
    encoded_report("base64", "{codec.base64(cut)}\r\n"),
    encoded_report("quoted-printable", "{cut}="),
    encoded_report("quoted-printable", "{cut}=\r\n"),
  )
  expect statuses(message) fails :bad_encoding
}

// ## Messages that aren't whole reports

test "a message that isn't a delivery report is unreadable" {
  whole = report([bo_failed])
  message = each(
    "",
    "Subject: Out of office\r\n\r\n{whole}",
    status_part([bo_failed]),
    whole.replace("multipart/report", "multipart/mixed"),
    whole.replace("=delivery-status", "=disposition-notification"),
  )
  expect statuses(message) fails :not_a_report
}

test "a report that's cut short anywhere is unreadable" {
  whole = report([bo_failed])
  expect statuses(whole) == ["5.1.1"]
  for size in 0..whole.trim_end().size { expect statuses(whole[..size]) fails _ }
}

test "a report with a wrong boundary, or two statuses, is unreadable" {
  expect statuses(report([bo_failed]).replace("=outer", "=other")) fails :damaged_mime
  expect statuses(report([bo_failed]).replace("; boundary=outer", "")) fails _
  expect statuses(report_of_parts([
    status_part([bo_failed]),
    status_part([ann_delayed]),
  ])) fails :several_status_parts
}

// ## Damaged reports
// Damage may make a report unreadable or lose an entry, but mustn't change anyone's fate.

fn expect_no_false_entry(lines: [Text], fates: [Fate]) {
  :entries(entries) = read_report(lines.join("\r\n")) else return
  for found in entries.filter(found => found.owner() is not none) {
    expect any position in 0..fates.size { fates[position].matches(position, found) }
  }
}

// Base64 is left out. Its lines break inside words, so moving one can make a well-formed report
// about some other address, which no reader could tell from a true one. So can moving the first
// line of a Final-Recipient into the middle of a folded Original-Recipient.
test "a line that's lost, moved or copied gives nobody another's fate" (fates: Fates, seed: Int) {
  var writer = Writer(seed, may_encode: false, may_fold_original: false), rng = random.new(seed)
  lines = lines_of(writer.report(fates))
  for damage in Damage.all {
    for _ in 0..3 {
      expect_no_false_entry(
        damaged(lines, damage, rng.below(lines.size), rng.below(lines.size)),
        fates,
      )
    }
  }
}

const delayed_and_failed = [
  Fate { person: :ann, action: :delayed, class: :temporary },
  Fate { person: :bo, action: :failed, class: :permanent },
]

test "in a report that encloses another, no lost, moved or copied line gives anyone another's fate" {
  enclosed = attached(decoy_report("inner"))
  lines = lines_of(
    report_of_parts(if each(true, false) { [own_part, enclosed] } else { [enclosed, own_part] })
  )
  damage = each(Damage.all)
  for from in 0..lines.size {
    for to in 0..lines.size {
      expect_no_false_entry(damaged(lines, damage, from, to), delayed_and_failed)
    }
  }
}

// Losing four lines can leave one well-formed entry that's half Ann's and half Bo's.
test "no three lost lines give anyone another's fate" {
  lines = lines_of(report_of_parts([own_part]))
  for a in 0..lines.size {
    for b in 0..a {
      for c in 0..b {
        var left = copy lines
        for lost in [a, b, c] { _ = left.remove(lost) }
        expect_no_false_entry(left, delayed_and_failed)
      }
    }
  }
}

// The fields that name a person come in either order, and the others before, between or after them.
fn entry_lines(person: Str, fate: [Text], order: Int) -> List<Text> {
  var lines = ["Final", "Original"].map(kind => "{kind}-Recipient: rfc822; {person}")
  if order % 2 == 1 { lines.reverse() }
  for line in fate { lines.insert(order / 2, line) }
  lines
}

// With fewer names than that, what's left could be a true entry for mail that was forwarded.
test "however many lines are lost, an entry that's left with three names isn't read" {
  order = each(0..6)
  lines = entry_lines("ann@example.com", ["Action: delayed", "Status: 4.1.0"], order)
    + [Text("")]
    + entry_lines("bo@example.com", ["Action: failed", "Status: 5.1.1"], order)
  for kept in 0..(1 << lines.size) {
    var left = List<Text>()
    for i, line in lines {
      if (kept >> i) % 2 == 1 { left.push(line) }
    }

    if left.has("") or left.count(line => line.contains("@")) < 3 { continue }
    expect read_report(report([left.join("\r\n")])) is :unreadable(_)
  }
}

// ## The report-type

test "a report, whole or damaged, is read the same without its report-type" (
  fates: Fates,
  seed: Int,
) {
  var writer = Writer(seed), rng = random.new(seed)
  typed = lines_of(writer.report(fates))
  untyped = [without_report_type(typed[0])] + typed[1..]
  expect read_report(untyped.join("\r\n")) == read_report(typed.join("\r\n"))
  for damage in Damage.all {
    from = rng.below(typed.size)
    to = rng.below(typed.size)
    expect read_report(damaged(untyped, damage, from, to).join("\r\n"))
      == read_report(damaged(typed, damage, from, to).join("\r\n"))
  }
}

// None of these is a report-type, though most have the word.
const other_parameters: List<Text> = [
  "",
  ";",
  "; charset=us-ascii",
  "; x-report-type=other",
  "; report-types=other",
  "; note=report-type",
  "; note =\r\n report-type",
  `; note="a; report-type=other"`,
  `; note="\\\"; report-type (("`,
  `; note="a" (no (") report-type; report-type=other)`,
]

// The given parameter comes before or after the boundary and any of the others.
fn report_with(parameter: Str) -> Text {
  others = `; boundary="report-type"` + each(other_parameters)
  parameters = each("{parameter}{others}", "{others}{parameter}")
  without_report_type(report_of_parts([status_part([bo_failed])], "report-type"))
    .replace("; boundary=report-type", parameters)
}

test "whatever its other parameters, a report is read if its report-type is right or absent" {
  parameter = each(
    "",
    "; report-type=delivery-status",
    ";\r\n\tREPORT-TYPE = \"Delivery-Status\"",
    "; report-type*0=delivery-; report-type*1=status",
  )
  expect statuses(report_with(parameter)) == ["5.1.1"]
}

test "a report-type that's wrong, empty or damaged isn't taken to be absent" {
  parameter = each(
    "; report-type=disposition-notification",
    "; (a comment) Report-Type = other",
    `; report-type=""`,
    "; report-type=",
    "; report-type",
    "; REPORT-TYPE: other",
    "\r\n report-type=other",
    "; report-type*=unknown-charset''other",
    "; report-type*1=other",
  )
  expect statuses(report_with(parameter)) fails :not_a_report
}

// ## Enclosed reports
// Whatever else is made of a message, the entries of a report inside it are never its own.

test "a report that's enclosed, nested or quoted isn't read" {
  inner = report_of_parts([status_part([bo_failed])], "inner")
  other = each(attached(inner), inner, "\r\n{inner}")
  expect statuses(report_of_parts([other, status_part([ann_delayed]), other])) == ["4.4.1"]
  expect statuses(report_of_parts([other])) fails :no_status_part
}

test "a report is unreadable if an enclosed one's parts could pass for its own" {
  own = status_part([ann_delayed])
  same = attached(decoy_report("outer"))
  expect statuses(report_of_parts([own, same])) fails :several_status_parts
  expect statuses(report_of_parts([same, own])) fails :damaged_mime
  expect statuses(report_of_parts([same])) fails :damaged_mime

  inner = decoy_report("inner")
  inner_type = inner.lines()[0]
  expect statuses("{inner_type}\r\n{report_of_parts([own, inner])}") fails :damaged_mime
}

test "a report is unreadable if it shares its boundary and one closing with an enclosed one" {
  same = attached(decoy_report("outer"))
  cut_short =
    "{report_of_parts([same, status_part([ann_delayed])]).cut_text("--outer--").0}--outer--"
  returned_in_part = report_of_parts([same.trim_suffix("--outer--\r\n")])
  expect statuses(each(cut_short, returned_in_part)) fails :damaged_mime
}

test "a report is unreadable if its header also names an enclosed one's boundary" {
  message = report_of_parts([status_part([ann_delayed]), decoy_report("inner")])
  expect statuses(
    message.replace(" boundary=outer", "\r\n boundary=inner;\r\n boundary=outer")
  ) fails :damaged_mime
}

test "a report may mention its own type, and may enclose one that's cut short after its status" {
  enclosed = attached(decoy_report("inner").lines()[0])
  parts = [Text("\r\nThis is a multipart/report message."), status_part([bo_failed]), enclosed]
  expect statuses(report_of_parts(parts)) == ["5.1.1"]
}

fn expect_no_decoy(lines: [Text]) {
  :entries(entries) = read_report(lines.join("\r\n")) else return
  expect not entries.any(found => found.status == "5.9.9")
}

// The outer boundary may look like an encoded word, which a header's reader would decode.
const boundaries: List<Text> = ["outer", "=?utf-8?q?outer?="]

// A report's Content-Type is on one line, or has a line for each parameter.
data Layout { is_folded: Bool, has_report_type: Bool }

fn each_layout() -> Layout {
  Layout { is_folded: each(false, true), has_report_type: each(true, false) }
}

fn with_layout(message: Str, boundary: Str, layout: Layout) -> Text {
  gap = if layout.is_folded { "\r\n\t" } else { " " }
  report_type: Text = if layout.has_report_type { ";{gap}report-type=delivery-status" } else { "" }
  message.replace(
    "; report-type=delivery-status; boundary={boundary}\r\n",
    ";{gap}boundary=\"{boundary}\"{report_type}\r\n",
  )
}

// The other report may be attached, quoted or nested, and may use the same boundary.
fn enclosing(boundary: Str, shares_boundary: Bool, layout: Layout) -> Text {
  inner = if shares_boundary { boundary } else { "inner" }
  decoy = with_layout(decoy_report(inner), inner, layout)
  each(attached(decoy), "\r\nThey wrote\r\n{decoy}", decoy)
}

test "an enclosed report isn't read, wherever it or the message is cut short" {
  boundary = each(boundaries)
  layout = each_layout()
  enclosed = lines_of(enclosing(boundary, each(false, true), layout))
  own = each(own_part, own_part.replace("/delivery-status", "/global-delivery-status"))
  for kept in 0..=enclosed.size {
    other = enclosed[..kept].join("\r\n")
    orders: List<List<Text>> = [[own, other], [other, own], [other]]
    for parts in orders {
      lines = lines_of(with_layout(report_of_parts(parts, boundary), boundary, layout))
      for size in 0..=lines.size { expect_no_decoy(lines[..size]) }
    }
  }
}

test "an enclosed report isn't read when any line is lost, or strays into the top header" {
  boundary = each(boundaries)
  layout = each_layout()
  other = enclosing(boundary, each(false, true), layout)
  message =
    report_of_parts(if each(true, false) { [own_part, other] } else { [other, own_part] }, boundary)
  lines = lines_of(with_layout(message, boundary, layout))
  header_size = lines.find("") else panic("a blank line ends the header")
  for damage in Damage.all {
    for from in 0..lines.size {
      for to in 0..=header_size { expect_no_decoy(damaged(lines, damage, from, to)) }
    }
  }
}

// ## Words in the text

// None of these begins a Content-Type field, or is a boundary.
table Words     | text: Str {
  nothing       | ""
  prose         | "The details are in the"
  report_type   | "multipart/report"
  status_type   | "Message/Delivery-Status part."
  other_field   | "Subject:"
  similar_field | "X-Content-Type: multipart/report"
  field_name    | "Content-Type"
  reply         | "> Content-Type: message/delivery-status"
}

table Indent | text: Str {
  flush      | ""
  space      | " "
  tab        | "\t"
}

test "no words for people change how a report is read, whether it's sound or enclosed" (
  lines: [(Indent, Words)],
) {
  text = lines.map(((indent, words)) => "{indent.text}{words.text}\r\n").join("")
  for worded in [sample_with_text(text), sample_with_preamble(text)] {
    for line_ending in ["\r\n", "\n"] {
      message = worded.replace("\r\n", line_ending)
      expect read_entries(message) == read_entries(sample)
      expect read_entries(cut_short_after(message)) fails :damaged_mime
    }
  }
}

test "a Content-Type field counts even in the text, however it's indented or folded" {
  field = each("", "  ")
    + each("Content-Type:", "content-type :")
    + each(" ", "\r\n\t", "\r\n (a: b)\r\n ")
  opened = "{field}multipart/report\r\n"
  expect statuses(sample_with_text(opened)) fails :damaged_mime
  expect statuses(sample_with_text("{opened}{field}message/delivery-status")) == ["5.1.1", "4.4.1"]
}

// ## Memory
// A connection that runs out of memory is dropped with no final reply.

// A test fails if its isolated work goes over a limit.
fn expect_cheap_refusal(message: [u8]) {
  limits = tasks.Limits { memory: 20 * message.size }
  expect tasks.isolated(limits: limits, () => read_report(message)) is :unreadable(_)
}

// In uuencode, a line that's only an underscore stands for 63 zeros.
test "a status in uuencode takes little memory" {
  body = "begin 644 a\r\n{"_\r\n".repeat(100_000)}`\r\nend\r\n"
  expect_cheap_refusal(encoded_report("x-uuencode", body))
}

const encodings: List<Text> = ["7bit", "base64", "quoted-printable", "x-uuencode", "x-unknown"]

const beginnings: List<Text> = [
  "",
  "begin 644 a\r\n",
  "Reporting-MTA: dns; mx.example\r\n\r\nFinal-Recipient: rfc822;",
]

test "a status in any encoding takes little memory, whatever byte fills it" {
  set_time_limit(120s)
  whole = encoded_report(each(encodings), "{each(beginnings)}FILLER\r\n")
  has_short_lines = each(false, true)
  for byte in 0..=255 {
    filler =
      List.filled_by(10_000, i => if has_short_lines and i % 2 == 1 { '\n' } else { u8(byte) })
    expect_cheap_refusal(whole.bytes.replace("FILLER", filler))
  }
}
