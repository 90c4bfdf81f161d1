const new_year = Moment.from_seconds(1_483_228_800)  // 2017-01-01T00:00:00Z

test "a cutoff may be in any form that RFC 3339 has" {
  expect parse(
    each(
      "2017-01-01T00:00:00Z",
      "2017-01-01t00:00:00z",
      "2017-01-01T00:00:00.000Z",
      "2017-01-01T00:00:00.000000000000-00:00",
      "2017-01-01T05:30:00+05:30",
      "2016-12-31T16:00:00-08:00",
    )
  ) == new_year
}

test "a cutoff that isn't an RFC 3339 time is refused" {
  expect parse(
    each(
      "",
      "yesterday",
      "1483228800",
      "2017-01-01",
      "2017-01-01T00:00Z",
      "2017-01-01T00:00:00",
      "2017-01-01 00:00:00Z",
      "2017-01-01T00:00:00+01",
      "2017-01-01T00:00:00+0100",
      "2017-01-01T00:00:00+01:",
      "2017-01-01T00:00:00+01:00:00",
      "2017-01-01T00:00:00+24:00",
      "2017-01-01T00:00:00 01:00",
      "2017-01-01T00:00:00.Z",
      "2017-01-01T00:00:00,5Z",
      "2017-01-01T00:00:00Z ",
      " 2017-01-01T00:00:00Z",
      "2017-02-29T00:00:00Z",
      "2017-01-01T24:00:00Z",
      "2017-01-01T12:00:60Z",
      "2016-12-31T23:59:60.Z",
      "2017-01-01T00:00:0éZ",
    )
  ) is none
}

test "every digit of a cutoff's fraction counts" {
  expect parse("2017-01-01T00:00:00.001Z") == new_year + 1ms
  expect parse("2017-01-01T00:00:00.000001Z") == new_year + 1us
  expect parse("2017-01-01T00:00:00.0000001Z") == new_year + 1us
  expect parse("2017-01-01T01:00:00.000000000001+01:00") == new_year + 1us
  expect parse("2016-12-31T23:59:59.999999999999Z") == new_year
}

test "a leap second doesn't reach into the next day" {
  expect parse(each("2016-12-31T23:59:60Z", "2016-12-31T15:59:60.9999999-08:00")) == new_year
}

test "an offset may move a time out of the years 0 to 9999" {
  expect parse("9999-12-31T23:59:59-05:00") == Moment.from_seconds(253_402_300_799) + 5h
  expect parse("0000-01-01T00:00:00+05:00") == Moment.from_seconds(-62_167_219_200) - 5h
}

test "a time that the server wrote is read exactly" (seconds: u32, ms: u16) {
  moment = Moment.from_ms(Int(seconds) * 1_000 + ms)
  expect parse("{moment}") == moment
}

test "whatever follows a cutoff's seconds, it's read as the library reads it, or refused" (
  rest: Text,
) {
  text = "2017-01-01T00:00:00{rest}"
  if parse(text) is some(moment) {
    expect time.parse(text) is some(floor) and floor <= moment <= floor + 1us
  }
}
