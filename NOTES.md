# Notes

## Rules that must always hold
1. My mail is only suspended if I'm on the list, and my own entry in a report says `failed` with a status that begins with 5.
2. Temporary trouble, an unreadable report or someone else's failure never cuts off my mail.
3. Each recipient that the server accepted gets exactly one final reply, in the order of acceptance, and a refused one gets none.
4. Once the server says that a report is saved, that report and its suspensions survive a crash or a power failure. Nothing is removed unless staff ask.
5. Staff can always see why someone is suspended, and nobody else can see or change anything.
6. An entry whose original recipient has an @, and isn't read as my address, never cuts off my mail, and is never the reason for a new suspension.
7. A report with no `report-type` suspends exactly those whom it would suspend with `report-type=delivery-status`.
8. Data that an earlier version saved still opens, with every suspension and its reason.
9. The history explains where I stand. I'm suspended exactly when the last `suspended` or `lifted` event whose `address` is mine is a `suspended` one, and it gives my suspension's time, reason and report.
10. Once a report or a lift is confirmed, its events are there exactly once, even after a crash, and they never change.
11. A report received at or after the time that staff give is never removed.
12. Only staff can remove a report, and once a removal is confirmed, a crash doesn't undo it.
13. A call that gets 400 changes nothing.

## Other rules
- A `multipart/report` needs no `report-type`. If it has one, that must be `delivery-status`, so one that's empty, has no `=` or can't be decoded makes the report unreadable.
- One malformed entry makes its whole report unreadable, since a misplaced blank line could give one person another's status. So does an entry with two `Original-Recipient` fields, a missing `Reporting-MTA` or closing MIME boundary, a second status part, or having over 10,000 entries.
- A report is also unreadable if an enclosed report could pass for it: if another report begins before its status part and has no status by then, if its header has two `Content-Type` fields, or if its boundary comes again after the closing one. A report is unreadable too if its status is encoded, as in Base64, and decodes to text with no final line ending, since its last address may be cut short.
- In deciding whether another report has begun or has had its status, only a `Content-Type` field or its continuation declares a type. One that's quoted in text counts, even if it's indented.
- In a status, a line of only spaces counts as blank, so one inside an entry makes the report unreadable.
- An entry belongs to its `Final-Recipient`. But if its `Original-Recipient` is a different address, listed or not, it suspends neither, and the report's other entries count as usual. The two are compared as an address is with the list.
- A `Final-Recipient` needs the type `rfc822`, but an `Original-Recipient` may have any type or none. One that has an @, even in a comment, and still can't be read counts as someone else's. That includes `Ann <ann@example.com>`, and one with an @ in its type. One with no @ is ignored.
- The part of a subscriber's address before the @ keeps its case, and only the domain ignores it. So the list has to spell each address as the reminders do.
- Every readable report is believed, though anyone can mail a made-up one. Staff can lift a suspension.
- Every 5.x.x status counts, including a full mailbox (5.2.2) and a refusal as spam (5.7.1).
- One permanent failure suspends a subscriber, whatever their other entries in that report say.
- A report is checked against the list as it is when the report first arrives, and never again. So supply the list before the first bounce.
- Saved reports aren't read again. So a change in how reports are read neither lifts an old suspension nor makes a new one from an old report, even if its bytes are sent again.
- Reports are kept, with the mail that they enclose, until staff remove them, and the server sets no quota. If the disk fills, no bounce can be saved.
- A report isn't removed, or counted in `removed`, while a suspension names it, even that of an address which has left the list. Once all of those are lifted, the next call can remove it.
- A removal makes no event and changes none, so an event may name a report that's gone.
- A removal covers only the reports that were saved when it began, whatever its time. It goes by `received`, which a repeat doesn't move.
- A removal's time has to fit RFC 3339's grammar, so a space for the `T`, or an offset such as `+01` or `+0100`, gets 400. Every digit of its fraction counts, and a time within a leap second stands for that second's end.
- A message with the same bytes as a saved one is counted under that report's id, and suspends nobody, so a retry can't undo a lifted suspension.
- A message with the same SHA-256 as a removed one is still a repeat, so it suspends nobody and makes no events (rule 10). It's saved again, as a report with a new id and `received`, and one delivery.
- A suspension keeps its first reason, and lasts until staff lift it, even if the address leaves the list and returns.
- A suspension or an event shows the first 1,000 bytes of the diagnostic. The saved message has all of it.
- Each entry of a new readable report makes one event, in the entries' order, and so does each lift. An unreadable report, a repeat, a refused lift and a new list make none. Events are kept forever, in the order that they were made, whatever the clock says.
- An entry's outcome is the first that applies of `not-permanent`, `no-address`, `forwarded`, `not-listed`, `already-suspended` and `suspended`. Its event has an `original` if the `Original-Recipient` is read as an address and the `Final-Recipient` isn't read as the same one, or isn't read at all.
- A lift's event names the member of staff, and has the status, diagnostic and report of the suspension that it ended. Its note may have 500 bytes, and an empty one is none. A longer one gets 400, even if there's nothing to lift.
- The history's `address` filter matches an event's `address` or `original`. An address that the server has never seen has no events, and is neither listed nor mailed. An empty `address` or `outcome` gets 400, like any other that isn't one.
- Each suspension from before there was a history has one `suspended` event, at its `since`. These count as made first, in order of `since`, and then of address as `GET /suspensions` orders them. Old reports make no other events. The server doesn't listen until they're saved, so it can't start on such data if the disk is full.
- Staff get each address with its domain in lower case, and with quotes just where RFC 5321 needs them. So `a..b@example.com` and `"a..b"@example.com` are one subscriber, who is written the second way.
- A list may have 32 MiB, and is refused whole if a line is neither blank nor an address, or if it has no address at all. Bounces wait while it's replaced, which takes several seconds for a million new addresses, and about a minute for the most that fit.
- Messages of 1 MiB or more are read and saved one at a time, so a smaller one that ends later may be saved first.
- Bounce mailboxes ignore case, and a report lists each once, in lower case. Any sender is accepted, and not just the empty one.
- A message may have 1,000 recipients, and one that's given twice is answered twice.
- Only CRLF ends an LMTP line. A command may have 1,000 bytes, and a bad one doesn't close the connection.
- A client is dropped after five minutes of silence, or if a message takes over ten minutes to arrive.
