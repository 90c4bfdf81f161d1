# Renewal Mail Bounce Sink
An LMTP server (RFC 2033) for a magazine's bounced renewal reminders. It saves each bounce, answers separately for each bounce mailbox, and reads the delivery report inside (RFC 3464). A subscriber is suspended when their own entry has `Action: failed` and a `Status` that begins with 5. Staff supply the list, see the suspensions and their history, and clear out old reports, by HTTP.

## Running it
    stet build
    export TOKEN=$(od -An -N16 -tx1 /dev/urandom | tr -d ' ')
    STAFF_TOKENS=pat:$TOKEN tmp/main --listen 127.0.0.1:2424 --staff 127.0.0.1:8080 \
      --mailbox bounces@mag.example --data data &

Repeat `--mailbox` for each bounce mailbox. `STAFF_TOKENS` has `name:token` pairs, with commas between them. LMTP has no sign-in and neither port has TLS, so keep both on a network that you trust. SIGTERM stops the server.

Give it 768 MiB of memory, or 2 GiB for a list of a million or so. 512 MiB is only enough if the largest reports come one at a time. A list that doesn't fit gets 507. The worst 10 MiB message takes about 150 MB to read or to save, and a connection that runs out of memory is dropped with no final reply.

Supply the list, deliver a bounce as the mail system would, and see the result:

    staff() { curl -s -H "Authorization: Bearer $TOKEN" "127.0.0.1:8080$@"; }
    printf 'ann@example.com\nbo@example.com\n' | staff /subscribers -X PUT --data-binary @-
    python3 -c 'import smtplib; smtplib.LMTP("127.0.0.1", 2424).sendmail("", "bounces@mag.example", open("sample.eml").read())'
    staff /suspensions     # Ann, whose mailbox is gone, and the reason
    staff /mailing-list    # Bo, whose mail was only delayed
    staff '/history?address=bo@example.com'     # that delay
    staff '/standing?address=ann@example.com'   # listed, but not mailed, and why

| Route | What it does |
|-|-|
| `PUT /subscribers` | Replaces the list with the body, which has one address on each line. One with no address gets 400, and the old list stays |
| `GET /mailing-list` | Lists the subscribers who aren't suspended. **Send reminders to this list**, since that's how a suspension takes effect |
| `GET /suspensions` | Lists who is suspended and since when, with the status, the diagnostic and the report's id |
| `DELETE /suspensions/ADDRESS` | Lifts a suspension. Percent-encode the address. Add `note=TEXT` to the query to say why, in up to 500 bytes |
| `DELETE /suspensions?address=ADDRESS` | Does the same, and also takes an address that a path can't hold, such as `a/./b@example.com` |
| `GET /reports` | Lists what has arrived, newest first, with the reason for any that's unreadable |
| `GET /reports/ID` | Downloads a report's whole message |
| `DELETE /reports?before=TIME` | Removes the reports received before that time, unless a suspension still names them |
| `GET /history` | Lists an event for each entry in a report and for each lift, the last made first. Filter by `address=ADDRESS`, `outcome=OUTCOME` or both |
| `GET /standing?address=ADDRESS` | Says whether an address is `listed` and `mailed`, and gives its `suspension` if it has one |

Percent-encode an address in a query too, since a bare `+` is read as a space. Suspensions, reports and events come 100 at a time. If a reply has `next`, pass that as `cursor=` for more, with the same filters. A query parameter that a route doesn't take gets 400, with an error that names it, and the call changes nothing.

After a message, each accepted recipient gets 250 if it's on disk, 451 if it may not be, or 552 if it's over 10 MiB. An unreadable report is saved and gets 250 too. [NOTES.md](NOTES.md) has the other rules.

## The history
An entry's event has its report's time (`at`) and id (`report`), its `Final-Recipient` (`address`), any different `Original-Recipient` (`original`), and its `action`, `status` and `diagnostic`. A field with no value is left out. Its `outcome` is the first of these that applies:

| Outcome | Means |
|-|-|
| `not-permanent` | The action isn't `failed`, or the status doesn't begin with 5 |
| `no-address` | The `Final-Recipient` can't be read as an address |
| `forwarded` | The mail was first addressed to someone else |
| `not-listed` | The address isn't on the list |
| `already-suspended` | It was suspended before, perhaps by an earlier entry of this report |
| `suspended` | This entry suspended it |

A lift's outcome is `lifted`. Its event has `at`, `address`, who did it (`by`), any `note`, and the `status`, `diagnostic` and `report` of the suspension that it ended.

On data from before there was a history, the first start gives each suspension a `suspended` event before it listens, which takes about ten seconds for a million. If that's cut short, as by a full disk, the next start carries on. Old reports make no other events. The earlier version can't open the data afterward, so keep a copy if you may go back.

## Clearing out reports
    staff '/reports?before=2026-01-01T00:00:00Z' -X DELETE    # {"removed":5000}

That removes the reports whose `received` is earlier, with their messages, and says how many. The time is in RFC 3339, with any `+` written as `%2B`, and anything else gets 400. The list, the suspensions and the history don't change, so an event may name a report that's gone.

- **A report stays while a suspension names it,** so that staff can still see why that person is suspended. Once its suspensions are lifted, the next call can remove it.
- **The disk room comes back in the background,** as the running server merges its files. After a large removal, most of it did so within a minute in our trials. The rest is free within a day, if the server stays up.
- **It works on a full disk,** by using room that the store holds in reserve. If the disk takes no writes even then, the call gets 507. **It may not work once a quota is used up** (see below).
- 100,000 reports of 80 KB take about 40 seconds, within 768 MiB, and bounces are saved meanwhile. A call that fails or is cut short may have removed some, so send it again.
- If a removed message arrives again, it's saved under a new id, but suspends nobody and makes no events. Its SHA-256 is kept forever for that.

### Under a disk quota
The store plans by the free room that `df` shows. Under a limit that `df` doesn't show, such as a user's quota, it begins merges that can't fit, and may spend its reserve on them. Once that quota is used up, clearing out may get 500, 503 or 507, or get 200 and free nothing, and bounces keep getting 451. A restart doesn't help, and a little more room may not. No confirmed report or event is lost. The sign is "the disk is full" in the log while `df` shows room.

**To avoid it,** limit the data folder in a way that `df` shows, as with a volume of its own. Otherwise, clear out reports whenever `du -sm data` reaches a third of the quota. Merges need the rest.

**To get out of it:**
1. Stop the server. The mail system keeps its bounces meanwhile.
2. Give the folder room for twice its size and 500 MiB more, so 2,200 MiB in all for 850. Either raise the quota, or copy the whole folder to a disk that has that room, and pass the copy as `--data`.
3. Start the server, and send `DELETE /reports` again. Bounces are now saved.
4. Leave it running until the folder is under a third of the old quota. That took under a minute when every report was removed, but may take a day. If it stays larger, remove more reports, or keep the room.
5. Stop the server. Put the quota back, or replace the old folder with the copy, and start it again.

We tried this with a stand-in for a quota, which fails writes with EDQUOT, and not with a real one. It got the server stuck in 4 runs of 14, and both ways out worked on each of those.

## Forwarded reminders
An entry whose `Original-Recipient` and `Final-Recipient` are different addresses suspends neither. An `Original-Recipient` that has an @ but can't be read counts as a different one, and its event has no `original`. That has two limits:
- **A forward that the report doesn't reveal can't be noticed.** If `Original-Recipient` is missing, or has no @, the entry counts for its `Final-Recipient`.
- **Address each reminder to the subscriber,** since those sent through an alias may suspend nobody. Likewise, a subscriber whose mail is forwarded to a dead mailbox may keep getting reminders.

## What's left out of the standards
- **LMTP** has LHLO, MAIL, RCPT, DATA, RSET, NOOP, VRFY (always 252) and QUIT, with PIPELINING, ENHANCEDSTATUSCODES, 8BITMIME and SIZE. It leaves out CHUNKING, STARTTLS, AUTH, SMTPUTF8, the DSN parameters, EXPN and HELP. It adds no trace headers, and has no postmaster unless a `--mailbox` names one.
- **Reports** are read from a `multipart/report` message's own `message/delivery-status` part, whether its `report-type` is `delivery-status` or is left out, and only by `Original-Recipient`, `Final-Recipient`, `Action`, `Status` and `Diagnostic-Code`. Bounces in free text, forwarded reports, a status in uuencode and `message/global-delivery-status` are saved as unreadable.
- **Addresses** are ASCII, and a `Final-Recipient` is of the type `rfc822`. An entry for any other, or for one that has a domain in square brackets, a backslash, a source route, or a comment in its middle, matches nobody.

## What's proved
The proofs take the store library's word for how it keeps rows, and that a change which it confirms is on disk.

**Who is suspended**
- A new message suspends exactly the listed subscribers whose own entry is `failed` with a status that begins with 5. If it's unreadable, or only reports good news or temporary trouble for someone, nothing changes for them. The entries are whatever the reader finds in the message's bytes. **That it finds the right ones, and standardizes addresses rightly, is only tested.**
- An entry whose `Original-Recipient` has an @, or is read as an address, is only ever the own entry of the address that it's read as. If that field has no @ and no address, or is read as the same address as the `Final-Recipient`, the entry belongs to its `Final-Recipient`. **Splitting a report into entries and fields, and reading the address in either field, are only tested.**
- A message that's sent again suspends nobody, even if its report has been removed. If it hasn't, the message gets the same id. Both take it that no two different messages have the same SHA-256.
- No message changes the list or lifts a suspension, and no change to the store empties the list.
- The mailing list is exactly the subscribers who aren't suspended. Replacing the list changes nothing else. Lifting a suspension leaves the other suspensions, the list and the reports as they were. A standing agrees with the list, the mailing list and the suspensions. The routes that call these are only tested, and so are reading the list that staff supply and writing out its addresses.

**Why they're suspended**
- No change to the store can suspend someone without their own permanent failure and a saved report, replace a suspension's first reason, remove a report that a suspension names, remove a report or its message without the other, or alter a message. Those rules are also checked before every save.
- Starting from an empty store, each suspension's status and diagnostic are those of that subscriber's own entry, as read from the saved bytes of the report that it names. Nothing checks that again for a suspension that an earlier version saved. Staff's view of a suspension has that status, diagnostic and report. Its JSON, the paging and the download are only tested.

**The history**
- A new readable report adds just one event for each entry, in order, with that entry's fields and the outcome in the table above. An unreadable report, a repeat and a new list add none. A lift adds one, about the suspension that it ended, and a refused lift adds none. That the routes pass on the right name, time and note is only tested.
- No change to the store can alter or remove an event. That's also checked before every save.
- Starting from an empty store, an address is suspended exactly when its last `suspended` or `lifted` event is a `suspended` one, and that event has the suspension's time, status, diagnostic and report. The same holds for an older suspension once it has been given its event. **That every older one is given just one, in the right order, is only tested. So are the filters, the paging and the JSON.**

**Clearing out reports**
- A call works in batches. Of the reports that a batch reaches, it removes exactly those that were received before the time and that no suspension names, with their messages, and counts them rightly. It changes nothing else, so it never removes a report whose `received` is at or after the time.
- **That a report's `received` is when it arrived, and that a repeat doesn't move it, is only tested.**
- **The call around the batches is only tested:** that it reads the time rightly and passes it on, reaches every report but those saved meanwhile, and adds up the counts. So is getting the disk room back.

**The replies**
- After LHLO, any sender can open a transaction, unless one is open. Within one, a recipient is accepted exactly when it's a bounce mailbox and fewer than 1,000 came before it. Any other gets a code of 400 or more. Unless the connection ends first, the client is sent that answer once, and nothing else, before the next command is read. Reading a command, matching an address to a mailbox, and that a new transaction can begin after a message or RSET, are only tested.
- A message's recipients are exactly those that were accepted in its transaction. Unless the connection ends first, the client is sent the 354, then one final reply for each of them, in order, and nothing else in between. That the server goes on to read the message after every accepted DATA is only tested.
- A final reply is a success exactly when the store has confirmed the change. A report is then saved with just the bytes that were read, whether the message is new or sent again. Any refusal is a temporary one, unless the message is too large. **Where a message ends, its size limit and the removal of doubled dots are only tested.** So is a final reply's text after its first digit: that it's one line, and gives the right recipient and id.

## What's checked as it runs
A change to the list, or one that lifts a suspension or removes a report, isn't saved unless a signed-in member of staff made it.

## What's only tested
- **Reading a report.** Drawn reports vary field order, case, folding, comments, original recipients and Base64, among enclosed and quoted reports. Each entry has to be read as it was written. With a line lost, moved or copied, nobody may get another's action or status. Damage that leaves a well-formed report can't be noticed, such as a lost `Original-Recipient`, a `Final-Recipient` that's moved into the middle of a folded one, a moved diagnostic, a moved line of Base64, or four lost lines that join halves of two entries and leave no field twice. An enclosed report mustn't be read, even if it shares the outer boundary and either is cut short. Drawn words in the text for people mustn't change how a report is read, unless they're a `Content-Type` field.
- **A report with no `report-type`** is read just as it is with `report-type=delivery-status`, whole or damaged.
- **Addresses that staff are given** are valid by RFC 5321, a bounce for one suspends that subscriber, and that can be lifted.
- **LMTP's syntax.** Drawn sessions are pipelined and split across reads, and their replies and saved bytes are compared with a plain model's.
- **The staff's routes** are compared with a plain model over drawn lists, bounces, repeats, lifts, removals and power failures, and that includes the history and standings. Without a token, neither they nor the LMTP replies tell who is listed or suspended.
- **A call that gets 400 changes nothing.** Each route is tried with the others' parameters and with drawn ones.
- **A confirmed report or lift survives** crashes, power failures and disk faults, with its events there just once. Clients may deliver and lift at the same time.
- **A confirmed removal survives** those too, and the next call finishes one that's cut short. Removals may race each other and new bounces. A full disk, and the day within which a message leaves the files, are only simulated.
- **Data in the layout from before the history opens,** even if that's interrupted by any of those.
- Reading a report takes at most about 20 times its size in memory, whatever fills its status.
- test/run.py runs the built server on the largest messages and lists. The scripts in slow/ are run by hand. million_events.py checks that pages of a million events come within a second, clear_out.py that one call removes 100,000 reports and frees their room, and quota.py that the advice on a disk quota works.
