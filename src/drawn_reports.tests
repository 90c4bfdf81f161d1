// Writes a report in any of the layouts that the standards allow, and surrounds each entry with
// words that would suspend someone if they were misread. It shares no code with the reader.
import codec
import random
import ./delivery_status { Action, Entry }
import ./samples

pub table Person | address: Str {
  ann            | "ann@example.com"
  bo             | "bo@example.com"
  stranger       | "stranger@example.com"
}

pub table Class | digit: Int {
  success       | 2
  temporary     | 4
  permanent     | 5
}

// What an entry says about whom the mail was first addressed to.
pub type Origin = unstated | no_address | illegible | same_person | sent_to(Person) | namesake

// What became of the mail that reached one person's mailbox.
pub data Fate { person: Person, action: Action, class: Class, origin: Origin = :unstated }
pub type Fates = List<Fate> where 1 <= it.size <= 4

// The address that the mail was first sent to, if that can be read and is someone else's.
pub fn Fate.other_addressee(self) -> Text? {
  match @origin {
    :unstated | :no_address | :illegible | :same_person => none
    :sent_to(addressee) => if addressee == @person { none } else { Text(addressee.address) }
    :namesake => "{@person.name.upper_ascii()}@example.com"
  }
}

pub fn Fate.is_for_someone_else(self) -> Bool {
  @origin is :illegible or @other_addressee() is not none
}

// Each entry's status and diagnostic have its position, so that none can pass for its neighbor's.
pub fn Fate.status(self, position: Int) -> Text { "{@class.digit}.1.{position}" }

pub fn diagnostic(position: Int) -> Text { "smtp; {position} Action: failed Status: 5.9.9 (sic" }

pub fn Fate.matches(self, position: Int, entry: Entry) -> Bool {
  entry.owner() is some(address)
    and Text(address) == @person.address
    and entry.action == @action
    and entry.status == @status(position)
}

// Everyone fails for good in this report, which is only ever enclosed or quoted in another.
pub fn decoy_report(boundary: Str) -> Text {
  failures = Person.all.map(person => samples.entry(person.address, "failed", "5.9.9"))
  samples.report_of_parts([samples.status_part(failures)], boundary)
}

const comments: List<Text> = [
  "(failed)",
  "(not\r\n 5.9.9)",
  "(rfc822; bo@example.com)",
  "(a (nested) failed)",
  "(\\) 5.9.9)",
  "(\")",
]

const other_fields: List<Text> = [
  "X-Original-Recipient: rfc822; ann@example.com",
  "X-Final-Recipient: rfc822; bo@example.com",
  "X-Action: failed",
  "Status-Was: 5.9.9",
  "Remote-MTA: dns; mx.example (",
  "X-Log:\r\n Final-Recipient: rfc822; bo@example.com\r\n\tAction: failed\r\n Status: 5.9.9",
]

const recipients_without_address: List<Text> = [
  "", "bo", "rfc822; bo", "x400; /G=Bo/", "rfc822; bo (",
]

const illegible_recipients: List<Text> = [
  "rfc822; <bo@example.com",
  "rfc822; bo@example.com (",
  "rfc822; bo@[192.0.2.1]",
  "utf-8; bö@example.com",
  "x400; /G=Bo/ (bo@example.com)",
  "ann@example.com; bo@example.com",
]

pub type Writer { rng: random.Rng, may_encode: Bool, may_fold_original: Bool }

pub fn Writer.new(seed: Int, may_encode: Bool = true, may_fold_original: Bool = true) -> Writer {
  Writer { rng: random.new(seed), may_encode, may_fold_original }
}

pub fn Writer.report(edit self, fates: [Fate]) -> Text {
  var parts: List<Text> = [@status_part(fates)]
  for _ in 0..@rng.below(3) { parts.push(@other_part()) }
  @rng.shuffle(edit parts)
  samples.report_of_parts(parts)
}

fn Writer.other_part(edit self) -> Text {
  decoy = decoy_report(@one_of(["inner", "out", "outer2", "outer-inner"]))
  @one_of([
    samples.attached(decoy),
    "Content-Type: text/rfc822-headers\r\n\r\nContent-Type: message/delivery-status\r\n",
    "Content-Type: text/plain\r\n\r\nThey wrote\r\n\r\n{decoy}",
    "\r\n{decoy}",
    decoy,
  ])
}

fn Writer.status_part(edit self, fates: [Fate]) -> Text {
  var body = "{@label("Reporting-MTA")} dns; mx.example\r\n"
  for position, fate in fates {
    body.add(@one_of(["\r\n", "\r\n\r\n", " \r\n"]))
    body.add(@entry(fate, position))
  }

  header = "Content-Type: {@in_any_case("message/delivery-status")}\r\n"
  if not @may_encode or @rng.below(4) > 0 { return "{header}\r\n{body}" }
  lines = body.bytes.chunks(57).map(chunk => "{codec.base64(chunk)}\r\n")
  "{header}Content-Transfer-Encoding: base64\r\n\r\n{lines.join("")}"
}

fn Writer.entry(edit self, fate: Fate, position: Int) -> Text {
  action = @in_any_case(fate.action.name)
  var fields: List<Text> = [
    @recipient("Final-Recipient", "rfc822", fate.person.name),
    @field("Action", [action]),
    @field("Status", [fate.status(position)]),
    "{@label("Diagnostic-Code")} {diagnostic(position).replace(" ", @one_of([" ", "\r\n "]))}",
  ]

  if @original_recipient(fate) is some(field) {
    fields.push(if @may_fold_original { field } else { field.replace("\r\n", "") })
  }

  for other in other_fields {
    if @rng.below(4) == 0 { fields.push(other) }
  }

  @rng.shuffle(edit fields)
  fields.map(field => "{field}\r\n").join("")
}

fn Writer.original_recipient(edit self, fate: Fate) -> Text? {
  name = "Original-Recipient"
  address_type = @one_of(["rfc822", "utf-8", "x400", ""])
  match fate.origin {
    :unstated => none
    :no_address => @label(name) + @one_of(recipients_without_address)
    :illegible => @label(name) + @one_of(illegible_recipients)
    :same_person => @recipient(name, address_type, fate.person.name)
    :sent_to(addressee) => @recipient(name, address_type, addressee.name)
    :namesake => @recipient(name, address_type, fate.person.name.upper_ascii())
  }
}

fn Writer.recipient(edit self, name: Str, address_type: Str, local: Str) -> Text {
  address = @one_of(["{local}@example.com", "<{local}@example.com>", "\"{local}\"@Example.COM"])
  if address_type.is_empty() { return @field(name, [address]) }
  @field(name, [@in_any_case(address_type), ";", address])
}

// Spaces, folds and comments may come before or after any of a field's words.
fn Writer.field(edit self, name: Str, words: [Text]) -> Text {
  var field = @label(name)
  for word in words {
    field.add(@comment())
    field.add(@one_of(["", " ", "\t", "\r\n ", "\r\n\t"]))
    field.add(word)
  }

  field + @comment()
}

fn Writer.comment(edit self) -> Text {
  if @rng.below(3) > 0 { return "" }
  @one_of(["", " ", "\r\n "]) + @one_of(comments)
}

fn Writer.label(edit self, name: Str) -> Text { @in_any_case(name) + @one_of([":", " :"]) }

fn Writer.in_any_case(edit self, word: Str) -> Text {
  @one_of([word, word.lower_ascii(), word.upper_ascii()])
}

fn Writer.one_of(edit self, choices: [Text]) -> Text { choices[@rng.below(choices.size)] }
