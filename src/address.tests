fn spelling(text: Str) -> Text? { Address.parse(text).map(address => "{address}") }

test "an address's domain ignores case, and its local part keeps it" {
  expect spelling("Ann.O'Hara+mag@Example.COM") == "Ann.O'Hara+mag@example.com"
}

test "an address keeps its quotes only where they're needed" {
  expect spelling(`"ann"@example.com`) == "ann@example.com"
  expect spelling(`"ann lee@home"@example.com`) == `"ann lee@home"@example.com`
}

test "text that isn't a single address is refused as one" {
  text = each(
    "",
    "ann",
    "@example.com",
    "ann@",
    "ann@example..com",
    "ann lee@example.com",
    `""@example.com`,
    "ann@example.com, bo@example.com",
    "<ann@example.com>",
    "ann@example.com\r\n",
    "é@example.com",
  )
  expect spelling(text) is none
}

test "an address may have 254 bytes" {
  expect spelling("a".repeat(242) + "@example.com") is not none
  expect spelling("a".repeat(243) + "@example.com") is none
}

test "even the longest address reads back once it's written with quotes" {
  address = Address.parse(".".repeat(242) + "@example.com") else panic("it has 254 bytes")
  expect Address.parse(address.written()) == address
}

test "a standard spelling reads back as itself" (local: Text) {
  if spelling(each("{local}@Example.com", "\"{local}\"@example.com")) is some(standard) {
    expect spelling(standard) == standard
  }
}
