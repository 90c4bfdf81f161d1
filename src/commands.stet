// Parses a line into an LMTP command (RFC 2033, with the syntax of RFC 5321, 4.1).
import ./replies { Reply }

pub const max_message_size = 10 << 20

pub type Command =
  | lhlo
  | mail(sender: Text)  // The sender is empty in a proper bounce.
  | rcpt(recipient: Text)
  | data
  | rset
  | noop
  | vrfy
  | quit

// Fails with the reply that refuses the line.
pub fn parse(line: [u8]) -> Command fails Reply {
  if not line.all(byte => byte is ' '..='~') { fail Reply.bad_character }
  text = line.utf8_lossy()
  (verb, rest) = text.cut(' ')
  arguments = (rest else "").trim()
  match (verb.upper_ascii(), arguments.is_empty()) {
    ("LHLO", false) => :lhlo
    ("MAIL", false) => parse_mail(arguments)
    ("RCPT", false) => parse_rcpt(arguments)
    ("VRFY", false) => :vrfy
    ("DATA", true) => :data
    ("RSET", true) => :rset
    ("QUIT", true) => :quit
    ("NOOP", _) => :noop
    ("LHLO" | "MAIL" | "RCPT" | "VRFY" | "DATA" | "RSET" | "QUIT", _) => fail Reply.bad_arguments
    ("HELO" | "EHLO", _) => fail Reply.not_smtp
    else => fail Reply.unknown_command
  }
}

fn parse_mail(arguments: Str) -> Command fails Reply {
  (sender, parameters) = split_path(arguments, "FROM") else fail Reply.bad_arguments
  for parameter in parameters.words() { check_mail_parameter(parameter.upper_ascii()) }
  :mail(sender)
}

fn check_mail_parameter(parameter: Str) fails Reply {
  match parameter.cut('=') {
    ("BODY", some("7BIT" | "8BITMIME")) => {}
    ("SIZE", some(digits)) if not digits.is_empty() and digits.bytes.all(c => c.is_digit()) => {
      if not (digits.to_int() is some(size) and size <= max_message_size) { fail Reply.too_large }
    }
    ("BODY" | "SIZE", _) => fail Reply.bad_arguments
    else => fail Reply.unknown_parameter
  }
}

fn parse_rcpt(arguments: Str) -> Command fails Reply {
  (recipient, parameters) = split_path(arguments, "TO") else fail Reply.bad_arguments
  if recipient.is_empty() { fail Reply.bad_arguments }
  if not parameters.is_empty() { fail Reply.unknown_parameter }
  :rcpt(recipient)
}

// Splits `KEYWORD:<path> parameters`, and drops any source route (`@relay:`) from the path.
fn split_path(arguments: Str, keyword: Str) -> (Str, Str)? {
  (given_keyword, rest) = arguments.cut(':')
  if not given_keyword.equals_no_case_ascii(keyword) { return none }
  (path, parameters) = try cut_path(try (try rest).trim_start().strip_prefix("<"))
  if not (parameters.is_empty() or parameters.starts_with(" ")) { return none }
  (if path.starts_with("@") { try path.cut(':').1 } else { path }, parameters)
}

// Cuts at the first `>` that isn't inside quotes.
fn cut_path(text: Str) -> (Str, Str)? {
  var is_quoted = false, is_escaped = false
  for i, byte in text.bytes {
    if byte == '>' and not is_quoted { return (text[..i], text[i + 1..]) }
    if byte == '"' and not is_escaped { is_quoted = not is_quoted }
    is_escaped = is_quoted and byte == '\\' and not is_escaped
  }

  none
}
