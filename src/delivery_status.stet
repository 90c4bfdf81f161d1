// Reads the body of a message/delivery-status part (RFC 3464, 2.1 to 2.3).
//
// One malformed entry makes the whole report unreadable. It may mean that a blank line is missing
// or misplaced, and then one person's status could be taken for their neighbor's.
import ./address { Address }
import ./unreadable { Unreadable }

const max_entries = 10_000
const max_diagnostic_size = 1_000  // The saved message has the rest.

pub type Action = failed | delayed | delivered | relayed | expanded

// What the report says about one recipient.
pub data Entry {
  recipient: Address?,                   // the Final-Recipient, if it's an Internet address
  original: Address? = none,             // the Original-Recipient, if it's a different one
  has_illegible_original: Bool = false,  // whether that has an @, and yet can't be read
  action: Action,
  status: Text,
  diagnostic: Text?,
}

// Whether the mail was first addressed to someone else, who may be unknown.
pub fn Entry.is_forwarded(self) -> Bool { @original is not none or @has_illegible_original }

// Whose own entry this is. A forwarded copy's fate is nobody's.
pub fn Entry.owner(self) -> Address? {
  if @is_forwarded() { none } else { @recipient }
}

// Both are needed. A sender that gives up retrying reports `failed` with a 4.x.x status, and one
// that's still trying may report `delayed` with any status.
pub fn Entry.is_permanent_failure(self) -> Bool { @action is :failed and @status.starts_with("5") }

// The fields that are read, and that a group may have only once. Others are skipped.
table Field          | label: Str {
  reporting_mta      | "Reporting-MTA"
  original_recipient | "Original-Recipient"
  final_recipient    | "Final-Recipient"
  action             | "Action"
  status             | "Status"
  diagnostic_code    | "Diagnostic-Code"
}

// The unfolded values between two blank lines.
type Group = Map<Field, Text>

pub fn parse(body: Str) -> List<Entry> fails Unreadable {
  groups = split_groups(body)
  opening = groups.first() else fail Unreadable.no_entries
  if opening.keys() != [Field.reporting_mta] { fail Unreadable.bad_opening_fields }
  if groups.size == 1 { fail Unreadable.no_entries }
  groups[1..].map(group => read_entry(group))
}

// What a line that begins with a space would continue.
type Position = between_groups | in_skipped_field | in_field(Field)

fn split_groups(body: Str) -> List<Group> fails Unreadable {
  var groups = List<Group>(), group = Group(), position = Position.between_groups
  for raw_line in "{body}\n".split('\n') {
    line = raw_line.trim_suffix("\r")
    if line.is_blank() {
      if position is :between_groups { continue }
      if groups.size > max_entries { fail Unreadable.too_many_entries }
      groups.push(replace(edit group, Group()))
      position = :between_groups
    } else if line[0] is ' ' | '\t' {
      match position {
        :between_groups => fail Unreadable.stray_line
        :in_skipped_field => {}
        :in_field(field) => group.get_or_insert(field, "").add(line)
      }
    } else {
      position = begin_field(edit group, line)
    }
  }

  groups
}

fn begin_field(edit group: Group, line: Str) -> Position fails Unreadable {
  (before_colon, some(value)) = line.cut(':') else fail Unreadable.stray_line
  label = before_colon.trim_end()
  if label.is_empty() or not label.bytes.all(c => c is '!'..='~') { fail Unreadable.stray_line }
  field = Field.all.first_where(known => known.label.equals_no_case_ascii(label))
    else return :in_skipped_field
  if group.has(field) { fail Unreadable.repeated_field }
  group[field] = value
  :in_field(field)
}

fn read_entry(group: Group) -> Entry fails Unreadable {
  // The fate of mail that was addressed to one person is never given to another.
  claim if succeeds and result.owner() is some(person) {
    original_address(group) is none or original_address(group) == person
  }

  // An original recipient with an @ in it is never passed over.
  claim if succeeds and result.owner() is some(person) and original_has_at_sign(group) {
    original_address(group) == person
  }

  // An entry is its final recipient's or nobody's, and is theirs unless it names someone else.
  claim if succeeds {
    result.owner() == final_address(group)
      or (result.owner() is none
        and if original_address(group) is some(original) {
          final_address(group) != original
        } else {
          original_has_at_sign(group)
        })
  }

  // Both addresses are kept, unless they're the same.
  claim if succeeds {
    result.recipient == final_address(group)
      and if original_address(group) == result.recipient {
        result.original is none
      } else {
        result.original == original_address(group)
      }
  }

  if not (bare_value(group, :final_recipient) is some(recipient) and recipient.has(';')) {
    fail Unreadable.bad_recipient
  }

  action = bare_value(group, :action) else fail Unreadable.bad_action
  status = bare_value(group, :status) else fail Unreadable.bad_status
  if not is_status_code(status) { fail Unreadable.bad_status }

  reached = final_address(group)
  addressee = original_address(group)
  Entry {
    recipient: reached,
    original: if addressee == reached { none } else { addressee },
    has_illegible_original: addressee is none
      and group.get(:original_recipient) is some(value)
      and value.has('@'),
    action: Action.from_name(action.lower_ascii()) else fail Unreadable.bad_action,
    status,
    diagnostic: group.get(:diagnostic_code)
      .map(text => Text(text.trim().first_bytes(max_diagnostic_size))),
  }
}

spec fn original_has_at_sign(group: Group) -> Bool {
  group.get(:original_recipient) is some(value) and value.has('@')
}

// It's none if the field is malformed, or doesn't hold one address of the type rfc822.
fn final_address(group: Group) -> Address? {
  value = try bare_value(group, :final_recipient)
  (address_type, address) = value.cut(';')
  if not address_type.trim().equals_no_case_ascii("rfc822") { return none }
  internet_address((try address).trim())
}

// This may have any type, or none. What has an @ isn't a type, but perhaps another address.
fn original_address(group: Group) -> Address? {
  value = try bare_value(group, :original_recipient)
  if internet_address(value) is some(untyped) { return untyped }
  (address_type, address) = value.cut(';')
  if address_type.has('@') { return none }
  internet_address((try address).trim())
}

// Angle brackets aren't in the standard, but many mail systems write them.
fn internet_address(address: Str) -> Address? {
  inside = address.strip_prefix("<") else return Address.parse(address)
  Address.parse(try inside.strip_suffix(">"))
}

// A status code is class.subject.detail (RFC 3463, 2).
fn is_status_code(text: Str) -> Bool {
  if text.size > "5.999.999".size { return false }
  ["2" | "4" | "5", subject, detail] = text.split('.').list() else return false
  [subject, detail].all(number => 1 <= number.size <= 3 and number.bytes.all(c => c.is_digit()))
}

fn bare_value(group: Group, field: Field) -> Text? { without_comments(try group.get(field)) }

// Returns a field's value with a space for each comment, and trimmed. It's none if the value leaves
// a comment or a quotation open.
pub fn without_comments(value: Str) -> Text? {
  var bare = "", comment_depth = 0, is_quoted = false, is_escaped = false
  for c in value.chars {
    if comment_depth == 0 {
      bare.push_char(if c == '(' and not is_quoted { ' ' } else { c })
    }

    if is_escaped {
      is_escaped = false
      continue
    }

    match c {
      '\\' if is_quoted or comment_depth > 0 => is_escaped = true
      '"' if comment_depth == 0 => is_quoted = not is_quoted
      '(' if not is_quoted => comment_depth += 1
      ')' if comment_depth > 0 => comment_depth -= 1
      else => {}
    }
  }

  if comment_depth > 0 or is_quoted { none } else { bare.trim() }
}
