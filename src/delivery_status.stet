// Reads the body of a message/delivery-status part (RFC 3464, 2.1 to 2.3).
//
// One malformed entry makes the whole report unreadable. It may mean that a blank line is missing
// or misplaced, and then one person's status could be taken for their neighbor's.
import ./address { Address }
import ./comments { without_comments }
import ./unreadable { Unreadable }

const max_entries = 10_000
const max_diagnostic_size = 1_000  // The saved message has the rest.

pub type Action = failed | delayed | delivered | relayed | expanded

// What the report says about one recipient. The final recipient is the address that the mail
// reached, or none if that isn't an Internet address.
pub data Entry {
  final_recipient: Address?,
  original_recipient: OriginalRecipient,
  action: Action,
  status: Text,
  diagnostic: Text?,
}

// Whom the mail was first addressed to, compared with the final recipient.
pub type OriginalRecipient =
  | same  // The field names the final recipient, has no @, or is missing.
  | other(Address)
  | illegible  // The field has an @ but can't be read, so it counts as someone else.

pub fn OriginalRecipient.other_address(self) -> Address? {
  if self is :other(address) { address } else { none }
}

pub fn Entry.is_forwarded(self) -> Bool { @original_recipient is not :same }

// Whose own entry this is. A forwarded copy's fate is nobody's.
pub fn Entry.owner(self) -> Address? {
  if @is_forwarded() { none } else { @final_recipient }
}

// Both are needed. A sender that gives up retrying reports `failed` with a 4.x.x status, and one
// that's still trying may report `delayed` with any status.
pub fn Entry.is_permanent_failure(self) -> Bool { @action is :failed and @status.starts_with("5") }

// The fields that are read, and that a group may have only once. Others are skipped.
table Field          | label: Str {
  reporting_mta      | "Reporting-MTA"
  original_recipient | "Original-Recipient"
  final_recipient    | "Final-Recipient"
  action             | "Action"
  status             | "Status"
  diagnostic_code    | "Diagnostic-Code"
}

// The unfolded values between two blank lines.
type Group = Map<Field, Text>

pub fn parse(body: Str) -> List<Entry> fails Unreadable {
  groups = split_groups(body)
  opening = groups.first() else fail Unreadable.no_entries
  if opening.keys() != [Field.reporting_mta] { fail Unreadable.bad_opening_fields }
  if groups.size == 1 { fail Unreadable.no_entries }
  groups[1..].map(group => read_entry(group))
}

// What a line that begins with a space would continue.
type Position = between_groups | in_skipped_field | in_field(Field)

fn split_groups(body: Str) -> List<Group> fails Unreadable {
  var groups = List<Group>(), group = Group(), position = Position.between_groups
  for raw_line in "{body}\n".split('\n') {
    line = raw_line.trim_suffix("\r")
    if line.is_blank() {
      if position is :between_groups { continue }
      if groups.size > max_entries { fail Unreadable.too_many_entries }
      groups.push(replace(edit group, Group()))
      position = :between_groups
    } else if line[0] is ' ' | '\t' {
      match position {
        :between_groups => fail Unreadable.stray_line
        :in_skipped_field => {}
        :in_field(field) => group.get_or_insert(field, "").add(line)
      }
    } else {
      position = begin_field(edit group, line)
    }
  }

  groups
}

fn begin_field(edit group: Group, line: Str) -> Position fails Unreadable {
  (before_colon, some(value)) = line.cut(':') else fail Unreadable.stray_line
  label = before_colon.trim_end()
  if label.is_empty() or not label.bytes.all(c => c is '!'..='~') { fail Unreadable.stray_line }
  field = Field.all.first_where(known => known.label.equals_no_case_ascii(label))
    else return :in_skipped_field
  if group.has(field) { fail Unreadable.repeated_field }
  group[field] = value
  :in_field(field)
}

fn read_entry(group: Group) -> Entry fails Unreadable {
  // The fate of mail that was addressed to one person is never given to another, even if their
  // address can't be read.
  claim if succeeds and result.owner() is some(person) {
    original_address(group) == person
      or (original_address(group) is none and not original_has_at_sign(group))
  }

  // An entry is its final recipient's or nobody's, and is theirs unless it names someone else.
  claim if succeeds {
    result.owner() == result.final_recipient
      or (result.owner() is none
        and if original_address(group) is some(original) {
          result.final_recipient != original
        } else {
          original_has_at_sign(group)
        })
  }

  // Both addresses are kept, unless they're the same.
  claim if succeeds {
    final_address(group) returns final
      and result.final_recipient == final
      and if original_address(group) == final {
        result.original_recipient.other_address() is none
      } else {
        result.original_recipient.other_address() == original_address(group)
      }
  }

  final_recipient = final_address(group)
  action = bare_value(group, :action) else fail Unreadable.bad_action
  status = bare_value(group, :status) else fail Unreadable.bad_status
  if not is_status_code(status) { fail Unreadable.bad_status }

  Entry {
    final_recipient,
    original_recipient: compare_original(group, final_recipient),
    action: Action.from_name(action.lower_ascii()) else fail Unreadable.bad_action,
    status,
    diagnostic: group.get(:diagnostic_code)
      .map(text => Text(text.trim().first_bytes(max_diagnostic_size))),
  }
}

spec fn original_has_at_sign(group: Group) -> Bool {
  group.get(:original_recipient) is some(value) and value.has('@')
}

// Every entry needs this field, as `type; address`. The result is none unless that's one address of
// the type rfc822.
fn final_address(group: Group) -> Address? fails Unreadable {
  value = bare_value(group, :final_recipient) else fail Unreadable.bad_recipient
  (address_type, some(address)) = value.cut(';') else fail Unreadable.bad_recipient
  if not address_type.trim().equals_no_case_ascii("rfc822") { return none }
  internet_address(address.trim())
}

fn compare_original(group: Group, final_recipient: Address?) -> OriginalRecipient {
  if original_address(group) is some(original) {
    return if final_recipient == original { :same } else { :other(original) }
  }

  if group.get(:original_recipient) is some(value) and value.has('@') { :illegible } else { :same }
}

// This field may have any type, or none. What has an @ isn't a type, but perhaps another address.
fn original_address(group: Group) -> Address? {
  value = try bare_value(group, :original_recipient)
  if internet_address(value) is some(untyped) { return untyped }
  (address_type, address) = value.cut(';')
  if address_type.has('@') { return none }
  internet_address((try address).trim())
}

// Angle brackets aren't in the standard, but many mail systems write them.
fn internet_address(address: Str) -> Address? {
  inside = address.strip_prefix("<") else return Address.parse(address)
  Address.parse(try inside.strip_suffix(">"))
}

// A status code is class.subject.detail (RFC 3463, 2).
fn is_status_code(text: Str) -> Bool {
  if text.size > "5.999.999".size { return false }
  ["2" | "4" | "5", subject, detail] = text.split('.').list() else return false
  [subject, detail].all(number => 1 <= number.size <= 3 and number.bytes.all(c => c.is_digit()))
}

fn bare_value(group: Group, field: Field) -> Text? { without_comments(try group.get(field)) }
