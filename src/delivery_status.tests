import ./samples { original_recipient }

const opening = "Reporting-MTA: dns; mx.example\r\n\r\n"
const ann = "Final-Recipient: rfc822; ann@example.com\r\n"
const bo = "Final-Recipient: rfc822; bo@example.com\r\n"
const failed = "Action: failed\r\nStatus: 5.1.1\r\n"
const delayed = "Action: delayed\r\nStatus: 4.4.1\r\n"

fn summary(body: Str) -> List<Text> {
  parse(body).map(entry => {
    recipient = entry.owner().map(address => Text(address)) else "nobody"
    "{recipient} {entry.action.name} {entry.status}"
  })
}

test "each entry has its own recipient, action and status" {
  gap = each("\r\n", "\n", " \r\n", "\r\n\r\n")
  expect summary("{opening}{ann}{delayed}{gap}{failed}{bo}")
    == ["ann@example.com delayed 4.4.1", "bo@example.com failed 5.1.1"]
}

test "case, folding, comments, brackets and other fields don't change how an entry is read" {
  body = """

    reporting-mta: dns; mx.example
    Arrival-Date: Wed, 6 Jan 2027
      04:52:09 +0000

    Original-Recipient: rfc822; "ann(1)"@example.com
    FINAL-RECIPIENT : RFC822 (a; b) ;
    \t<"ann(1)"@Example.com> (Ann "A)
    X-Status: 4.0.0
    action:Failed(for (good) \\))
    Status: 5.1.10 (not 4.1.1)
    """
  expect summary(body) == [`"ann(1)"@example.com failed 5.1.10`]
}

test "a field that's quoted in a diagnostic is only text" {
  diagnostic = "Diagnostic-Code: smtp; 451 (busy\r\n Action: failed\r\n Status: 5.1.1\r\n"
  [entry] = parse("{opening}{ann}{diagnostic}{delayed}") else panic("there's one entry")
  expect entry.action == :delayed and entry.status == "4.4.1"
  expect entry.diagnostic == "smtp; 451 (busy Action: failed Status: 5.1.1"
}

test "a recipient that isn't one Internet address is nobody" {
  recipient = each(
    "x400; ann@example.com",
    "rfc822; ann",
    "rfc822; bo@example.com ann@example.com",
    "rfc822; jo(x)ann@example.com",
    "rfc822; <ann@example.com",
  )
  expect summary("{opening}Final-Recipient: {recipient}\r\n{failed}") == ["nobody failed 5.1.1"]
}

// ## Original recipients

test "an original recipient is kept even if the final one isn't an address" {
  fields = original_recipient("rfc822; ann@example.com") + "Final-Recipient: x400; /G=Ann/\r\n"
  [entry] = parse("{opening}{fields}{failed}") else panic("there's one entry")
  expect entry.final_recipient is none and entry.owner() is none
  expect entry.original_recipient == :other(Address("ann@example.com"))
}

const address_pieces: List<Text> = [
  "", " ", "\r\n x", "rfc822", "utf-8", ";", "<", ">", "(", ")", "\"", "\\", "ö", "bo",
  "example.com", "[192.0.2.1]", "bo@example.com",
]

// None of the pieces spells Ann's name.
test "whatever surrounds an @ in an original recipient, the entry isn't Ann's unless it names her" (
  before: [u8],
  after: [u8],
) {
  sides =
    [before, after].map(side => side.map(i => address_pieces[i % address_pieces.size]).join(""))
  original = "Original-Recipient:{sides.join("@")}"
  expect summary("{opening}{ann}{failed}{original}") == ["nobody failed 5.1.1"]
}

test "an original recipient with no type may have a semicolon in its quotes" {
  address = `"a;b"@example.com`
  fields =
    original_recipient(each("", "utf-8;") + address) + "Final-Recipient: rfc822; {address}\r\n"
  expect summary("{opening}{fields}{failed}") == ["{address} failed 5.1.1"]
}

// ## Unreadable statuses

test "a missing or misplaced blank line makes the report unreadable" {
  expect parse("{opening}{ann}{delayed}{bo}{failed}") fails :repeated_field
  expect parse("{opening}{ann}\r\n{failed}{bo}") fails :bad_action
  expect parse("{opening.trim()}\r\n{ann}{failed}\r\n{bo}{failed}") fails :bad_opening_fields
}

test "two entries that are joined, with each one's Original-Recipient, make the report unreadable" {
  joined = ann
    + original_recipient("rfc822; ann@example.com")
    + original_recipient("rfc822; bo@example.com")
    + failed
  expect parse("{opening}{joined}") fails :repeated_field
}

test "a missing or malformed field makes the report unreadable" {
  expect parse(each("", opening)) fails :no_entries
  expect parse("{ann}{failed}") fails :bad_opening_fields
  expect parse(
    "{opening}{ann}{failed}{each("oops", "no such: user", ": x", "\r\n x")}"
  ) fails :stray_line
  expect parse(
    "{opening}{failed}{each("", "Final-Recipient: ann@example.com")}"
  ) fails :bad_recipient
  expect parse(
    "{opening}{ann}Status: 5.1.1\r\nAction: {each("", "failure", "failed (")}"
  ) fails :bad_action
  status = each(
    "",
    "5",
    "550",
    "5.1",
    "5.1.",
    "5.1.1.1",
    "55.1.1",
    "3.1.1",
    "5.x.1",
    "5.1.1000",
    "5.1.1 4.1.1",
  )
  expect parse("{opening}{ann}Action: failed\r\nStatus: {status}") fails :bad_status
}

test "a report may have 10,000 entries" {
  entry = "{ann}{failed}\r\n"
  expect parse(opening + entry.repeat(10_000)).size == 10_000
  expect parse(opening + entry.repeat(10_001)) fails :too_many_entries
}
