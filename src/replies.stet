// The replies that are one fixed line, with their enhanced status codes (RFC 2034, RFC 3463).

pub table Reply       | code: Int | text: Str {
  ok                  | 250       | "2.0.0 OK"
  sender_ok           | 250       | "2.1.0 Sender OK"
  recipient_ok        | 250       | "2.1.5 Recipient OK"
  cannot_verify       | 252       | "2.0.0 Can't verify addresses, so try RCPT"
  send_message        | 354       | "End the message with <CRLF>.<CRLF>"
  goodbye             | 221       | "2.0.0 Goodbye"
  too_busy            | 421       | "4.3.2 Too busy, try again later"
  shutting_down       | 421       | "4.3.2 Shutting down, try again later"
  timed_out           | 421       | "4.4.2 Timed out"
  too_many_recipients | 452       | "4.5.3 Too many recipients"
  unknown_command     | 500       | "5.5.1 Unknown command"
  not_smtp            | 500       | "5.5.1 This is LMTP, so use LHLO"
  line_too_long       | 500       | "5.5.2 Line too long"
  bad_character       | 500       | "5.5.2 A command has to be printable ASCII"
  bad_arguments       | 501       | "5.5.4 Bad arguments"
  needs_lhlo          | 503       | "5.5.1 Send LHLO first"
  needs_mail          | 503       | "5.5.1 Send MAIL first"
  needs_recipient     | 503       | "5.5.1 No recipient has been accepted"
  nested_mail         | 503       | "5.5.1 A transaction is already open"
  unknown_mailbox     | 550       | "5.1.1 No such bounce mailbox"
  too_large           | 552       | "5.3.4 Message too large"
  unknown_parameter   | 555       | "5.5.4 Unknown parameter"
}

pub fn Reply.line(self) -> Text { "{@code} {@text}\r\n" }
