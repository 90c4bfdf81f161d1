test "verbs and keywords ignore case" {
  expect parse("lhlo mx.example") == :lhlo
  expect parse("Mail From:<>") == :mail("")
  expect parse("rcpt to:<Bounces@mag.example>") == :rcpt("Bounces@mag.example")
  expect parse("data") == :data
  expect parse("RSET ") == :rset
  expect parse("NOOP anything") == :noop
  expect parse("VRFY ann") == :vrfy
  expect parse("quit") == :quit
}

test "a path may have a source route, quotes or a space before it" {
  expect parse("RCPT TO:<@a.example,@b.example:x@mag.example>") == :rcpt("x@mag.example")
  expect parse(`MAIL FROM: <"a> b"@example.com> BODY=7BIT`) == :mail(`"a> b"@example.com`)
}

test "MAIL takes BODY and SIZE, and RCPT takes no parameters" {
  expect parse("MAIL FROM:<> body=8bitmime SIZE=10485760") == :mail("")
  expect parse("MAIL FROM:<> SIZE={each("10485761", "99999999999999999999")}") fails :too_large
  expect parse("MAIL FROM:<> SMTPUTF8") fails :unknown_parameter
  expect parse("RCPT TO:<x@mag.example> NOTIFY=NEVER") fails :unknown_parameter
}

test "a parameter's brackets aren't the path's" {
  expect parse("MAIL FROM:<> AUTH=<>") fails :unknown_parameter
  expect parse("RCPT TO:<x@mag.example> ORCPT=rfc822;<a@example.com>") fails :unknown_parameter
}

table Piece   | text: Str | quoted: Str {
  letter      | "a"       | "a"
  opening     | "<"       | "<"
  closing     | ">"       | ">"
  then_a_word | ">a"      | "> a"
  quote       | "\""      | "\\\""
  backslash   | "\\"      | "\\\\"
}

test "whatever a quoted name or a parameter holds, each is read as it was written" (
  name: [Piece],
  value: [Piece],
) {
  path = "\"{name.map(piece => piece.quoted).join("")}\"@example.com"
  parameter = "X=a{value.map(piece => piece.text).join("")}"
  expect parse("MAIL FROM:<{path}> SIZE=1") == :mail(path)
  expect parse("RCPT TO:<{path}>") == :rcpt(path)
  expect parse("{each("MAIL FROM", "RCPT TO")}:<{path}> {parameter}") fails :unknown_parameter
}

test "a command with the wrong arguments is refused" {
  line = each(
    "LHLO",
    "MAIL",
    "MAIL TO:<>",
    "MAIL FROM:a@example.com",
    "MAIL FROM:<",
    `MAIL FROM:<"a@example.com>`,
    "MAIL FROM:<>SIZE=1",
    "MAIL FROM:<> SIZE=-1",
    "MAIL FROM:<> BODY=BINARYMIME",
    "RCPT TO:<>",
    "RCPT TO:<@a.example>",
    "DATA now",
    "RSET all",
    "QUIT now",
    "VRFY",
  )
  expect parse(line) fails :bad_arguments
}

test "a line that isn't an LMTP command is refused" {
  expect parse(each("HELO mx.example", "EHLO mx.example")) fails :not_smtp
  expect parse(each("", "BDAT 5 LAST", " NOOP")) fails :unknown_command
  expect parse(each("NOOP \nQUIT", "MAIL FROM:<é@example.com>")) fails :bad_character
}
