# Notes

## Rules that must always hold
1. My mail is only suspended if I'm on the list, and my own entry in a readable report says `failed` with a status that begins with 5. So temporary trouble or someone else's failure never cuts off my mail, or becomes the reason for a suspension. An entry isn't my own if its original recipient has an @ and isn't read as my address.
2. Each recipient that the server accepted gets exactly one final reply, in the order of acceptance, and a refused one gets none.
3. Once the server confirms a report, a lift or a removal, no crash or power failure undoes it. Its suspensions are kept too, and its events are there exactly once and never change.
4. Nothing is removed unless staff ask, and a report received at or after the time that they give never is.
5. Staff can always see why someone is suspended, and nobody else can see or change anything.
6. The history explains where I stand. I'm suspended exactly when the last `suspended` or `lifted` event whose `address` is mine is a `suspended` one, and it gives my suspension's time, reason and report.
7. A report with no `report-type` suspends exactly those whom it would suspend with `report-type=delivery-status`.
8. Data that an earlier version saved opens, with every suspension and its reason.
9. A call that gets 400 changes nothing.

## Other rules

### Receiving a message
- Bounce mailboxes ignore case, and a report lists each once, in lower case. A recipient that's given twice is answered twice.
- Only CRLF ends an LMTP line. A command may have 1,000 bytes, and a bad one doesn't close the connection.
- A client is dropped after five minutes of silence, or if a message takes over ten minutes to arrive.
- Messages of 1 MiB or more are read and saved one at a time, so a smaller one that ends later may be saved first.
- A message with the same bytes as an earlier one is a repeat, which can't undo a lift. If the report is still saved, it gains a delivery and any new mailboxes, and keeps its `sender` and `received`. If it was removed, it's saved with a new id and `received`, and one delivery. Each message's SHA-256 is kept forever for that.
- Reports are kept, with the mail that they enclose, until staff remove them, and the server sets no quota. If the disk fills, no bounce can be saved.

### What makes a report unreadable
- If it has a `report-type`, that must be `delivery-status`. One that's empty, has no `=` or can't be decoded makes it unreadable.
- One malformed entry makes the whole report unreadable, since a misplaced blank line could give one person another's status. A line of only spaces counts as blank, and an entry with two `Original-Recipient` fields is malformed.
- It needs a `Reporting-MTA`, a closing MIME boundary, just one status part and at most 10,000 entries. An encoded status, as in Base64, has to decode to text with a final line ending, since its last address may otherwise be cut short.
- It's unreadable if an enclosed report could pass for it: if its header has two `Content-Type` fields, if its boundary comes again after the closing one, or if another report begins before its status part and has no status by then. For that, only a `Content-Type` field or its continuation declares a type. One that's quoted in text counts, even if it's indented.
- Damage that leaves a well-formed report can't be noticed. That could be a lost `Original-Recipient`, a `Final-Recipient` that's moved into a folded one, a moved diagnostic or line of Base64, or four lost lines that join halves of two entries.

### Suspensions
- Every readable report is believed, though anyone can mail a made-up one. Every 5.x.x status counts, including a full mailbox (5.2.2) and a refusal as spam (5.7.1), whatever the subscriber's other entries say.
- A report is read, and checked against the list, only when it first arrives. So supply the list before the first bounce.
- An `Original-Recipient` may have any type or none, and needn't be listed. It's compared with the `Final-Recipient` as an address is with the list. One that has an @, even in a comment or its type, and can't be read counts as someone else's, as `Ann <ann@example.com>` does. The report's other entries count as usual.
- A suspension lasts until staff lift it, even if the address leaves the list and returns.
- A suspension or an event shows the first 1,000 bytes of the diagnostic. The saved message has all of it.
- A lift's empty note is none. One that's too long gets 400, even if there's nothing to lift.

### Addresses and the list
- The part of a subscriber's address before the @ keeps its case, and only the domain ignores it. So the list has to spell each address as the reminders do.
- Staff get each address with its domain in lower case, and with quotes just where RFC 5321 needs them. So `a..b@example.com` and `"a..b"@example.com` are one subscriber, who is written the second way.
- A list may have 32 MiB. It's refused whole, with 400, if a line is neither blank nor an address, or if it has no address at all. Bounces wait while it's replaced, which takes several seconds for a million new addresses, and about a minute for the most that fit.

### The history
- Events are kept forever, in the order that they were made, whatever the clock says. Those for suspensions from before there was a history come first, each at its `since`, in order of that and then of address as `GET /suspensions` orders them.
- An event has an `original` if the `Original-Recipient` is read as an address, and the `Final-Recipient` isn't read as the same one, or isn't read at all.
- The `address` filter matches an event's `address` or `original`. An address that the server has never seen has no events, and is neither listed nor mailed. An empty `address` or `outcome` gets 400, like any other that isn't one.

### Clearing out
- A removal covers only the reports that were saved when it began, whatever its time. A report that a suspension keeps isn't counted in `removed`.
- Its time has to be given once, and fit RFC 3339's grammar. So a space for the `T`, or an offset such as `+01` or `+0100`, gets 400. Every digit of its fraction counts, and a time within a leap second stands for that second's end.
