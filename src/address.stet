// E-mail addresses, in a spelling that makes them safe to compare.

const max_size = 254  // RFC 5321, 4.5.3.1.3, less the angle brackets.

const plain_local_bytes = ascii_set_where(c => is_alphanumeric(c) or "!#$%&'*+-/=?^_`\{|}~.".has(c))
const quoted_local_bytes = ascii_set_where(c => c is ' '..='~' and c is not '"' | '\\')
const label_bytes = ascii_set_where(c => is_alphanumeric(c) or c is '-' | '_')

// The domain is in lower case, and the local part has quotes only if one of its bytes needs them.
// It keeps its case, since Ann@example.com and ann@example.com may be two people (RFC 5321, 2.4).
// Use `written` for an address that leaves the server.
pub type Address = distinct Text

pub fn Address.parse(text: Str) -> Address? {
  (local, rest) = text.cut_last('@')
  domain = try rest
  if not domain.split('.').all(label => is_made_of(label, label_bytes)) { return none }
  standard = "{try standard_local_part(local)}@{domain.lower_ascii()}"
  if standard.size > max_size { none } else { Address(standard) }
}

// A dot that doesn't stand between two words needs quotes (RFC 5321, 4.1.2). Mail systems often
// leave them out, so the standard spelling does too.
pub fn Address.written(self) -> Text {
  text = Text(self)
  (local, some(domain)) = text.cut_last('@') else panic("an address has an @")
  needs_quotes = not local.starts_with("\"") and local.split('.').any(word => word.is_empty())
  if needs_quotes { "\"{local}\"@{domain}" } else { text }
}

fn standard_local_part(local: Str) -> Str? {
  if is_made_of(local, plain_local_bytes) { return local }
  inside = try (try local.strip_prefix("\"")).strip_suffix("\"")
  if is_made_of(inside, plain_local_bytes) { return inside }
  if is_made_of(inside, quoted_local_bytes) { local } else { none }
}

fn is_made_of(text: Str, allowed: AsciiSet) -> Bool {
  not text.is_empty() and text.bytes.all(byte => allowed.has(byte))
}

fn is_alphanumeric(byte: u8) -> Bool { byte.is_letter() or byte.is_digit() }
