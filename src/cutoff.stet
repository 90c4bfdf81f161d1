// Reads the time that staff give when they clear out reports.
import time

const digits = ascii_set("0123456789")

// Returns the first Moment that isn't earlier than an RFC 3339 time, or none for any other text.
// `time.parse` alone takes other forms too, and rounds down.
pub fn parse(text: Str) -> Moment? {
  local = try text.slice(0, "2026-01-01T00:00:00".size)
  rest = text[local.size..]
  fraction = rest[..if rest.starts_with(".") { rest.skip(1, digits) } else { 0 }]
  offset = rest[fraction.size..]
  if local.has(' ') or not (offset is "Z" | "z" or offset.has(':')) { return none }

  // No Moment is within a leap second, so its fraction mustn't reach into the next one.
  if local.ends_with(":60") { return Moment.from_seconds((try time.parse(text)).seconds()) }

  // These are read apart, since an offset may move a time out of the years that `time.parse` takes.
  shift = (try time.parse("1970-01-01T00:00:00{rest}")) - Moment.epoch()
  moment = (try time.parse("{local}Z")) + shift
  if fraction.trim_end_chars("0").size > ".000001".size { moment + 1us } else { moment }
}
