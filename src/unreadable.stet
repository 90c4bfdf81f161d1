// Why a message can't be read as a delivery report, with the explanation that staff see.

pub table Unreadable   | explanation: Str {
  not_a_report         | "it isn't a multipart/report whose report-type is delivery-status"
  damaged_mime         | "its MIME structure is damaged or cut short"
  no_status_part       | "it has no message/delivery-status part"
  several_status_parts | "it has more than one message/delivery-status part"
  bad_encoding         | "its delivery status can't be decoded"
  stray_line           | "its delivery status has a line that isn't a field"
  repeated_field       | "a field is repeated, as when two entries have no blank line between them"
  bad_opening_fields   | "its first group of fields lacks a Reporting-MTA, or is about a recipient"
  no_entries           | "it names no recipient"
  too_many_entries     | "it has too many entries"
  bad_recipient        | "an entry's Final-Recipient is missing or malformed"
  bad_action           | "an entry's Action is missing or unknown"
  bad_status           | "an entry's Status is missing or malformed"
}
