# Renewal Mail Bounce Sink
A magazine emails renewal reminders, and some of them bounce. This server receives those bounces from the magazine's mail system, by LMTP (RFC 2033). It saves each one, reads the delivery report inside (RFC 3464), and suspends mail to the subscribers whose addresses have failed for good.

A subscriber is suspended only when their own entry in a report has `Action: failed` and a `Status` that begins with 5. Staff use HTTP to supply the subscriber list, and to fetch the mailing list, which leaves out whoever is suspended. **Send reminders to the mailing list,** since that's how a suspension takes effect.

## Trying it
Run these commands in one shell, from the project's top. They need `stet`, `curl` and `python3`. The comments show what comes back, though your ids and times will differ.

Build the server, and start it with a token for a member of staff called Pat.

```sh
stet build
TOKEN=$(od -An -N16 -tx1 /dev/urandom | tr -d ' ')
STAFF_TOKENS=pat:$TOKEN tmp/main --listen 127.0.0.1:2424 --staff 127.0.0.1:8080 \
  --mailbox bounces@mag.example --data data 2>server.log &
sleep 2
# LMTP on 127.0.0.1:2424
# ready 8080
```

Supply a list of two subscribers.

```sh
staff() { curl -s -H "Authorization: Bearer $TOKEN" "127.0.0.1:8080$@"; echo; }
printf 'ann@example.com\nbo@example.com\n' | staff /subscribers -X PUT --data-binary @-
# {"subscribers":2}
```

Deliver [sample.eml](sample.eml) as the mail system would. It says that Ann's mailbox is gone, and that Bo's mail is only delayed. This prints nothing if the bounce is saved.

```sh
python3 -c 'import smtplib; smtplib.LMTP("127.0.0.1", 2424).sendmail("", "bounces@mag.example", open("sample.eml").read())'
```

Ann is now suspended, and Bo still gets his reminders. The last line stops the server.

```sh
staff /suspensions
# {"suspensions":[{"address":"ann@example.com","since":"2027-01-07T06:00:00.123Z","status":"5.1.1","diagnostic":"smtp; 550 5.1.1 No such user","report":"0665e1f0a3b2c4d5e6f708192a3b4c5d"}]}
staff /mailing-list
# bo@example.com
kill $!
```

## What staff can do
| Route | What it does |
|-|-|
| `PUT /subscribers` | It replaces the list with the body, which has one address on each line. |
| `GET /mailing-list` | It lists the subscribers who aren't suspended. |
| `GET /standing?address=ADDRESS` | It says whether an address is `listed` and `mailed`, and gives its `suspension` if it has one. |
| `GET /suspensions` | It lists who is suspended, since when and why. |
| `DELETE /suspensions/ADDRESS` | It lifts a suspension. Add `note=TEXT` to the query to say why, in up to 500 bytes. |
| `DELETE /suspensions?address=ADDRESS` | It also lifts one, even for an address that a path can't hold, such as `a/./b@example.com`. |
| `GET /reports` | It lists what has arrived, newest first, with the reason for any report that's unreadable. |
| `GET /reports/ID` | It downloads a report's whole message. |
| `DELETE /reports?before=TIME` | It [clears out](#clearing-out-reports) the reports that were received before that time. |
| `GET /history` | It lists [events](#the-history), the last made first. Filter them by `address=ADDRESS`, `outcome=OUTCOME` or both. |

Percent-encode each address, since a bare `+` in a query is read as a space. Suspensions, reports and events come 100 at a time. If a reply has `next`, pass that as `cursor=` for more, with the same filters. A query parameter that a route doesn't take gets 400, with an error that names it.

## Running it for real
Repeat `--mailbox` for each bounce mailbox, and put commas between the `name:token` pairs in `STAFF_TOKENS`. LMTP has no sign-in and neither port has TLS, so keep both on a network that you trust.

**Set `DATA_THERE=1` after the first start.** If its data folder is missing, the server starts empty, so every suspension is forgotten. With that setting, it refuses to start instead.

After a message, each accepted recipient gets 250 if it's on disk, 451 if it may not be, or 552 if it's over 10 MiB. An unreadable report is saved and gets 250 too. [NOTES.md](NOTES.md) has the finer rules.

**Give the server 768 MiB of memory,** or 2 GiB for a list of a million or so. It takes its limit from its container, or from a setting such as `STET_MEMORY=768M`. 768 MiB allows 9 LMTP clients at once, and 2 GiB allows 25. The next gets 421. A list that doesn't fit gets 507. The worst message takes about 150 MB, so 512 MiB is only enough if the largest come one at a time. A connection that runs out of memory is dropped with no final reply.

| Exit code | What it means |
|-|-|
| 0 | SIGTERM stopped the server. |
| 2 | A setting is wrong, or `DATA_THERE=1` is set and the data is missing. |
| 3 | Another server is using the data. |
| 4 | The data is damaged. |
| 1 | Something else failed, as when a port is in use. |

Stet's runtime may also exit with 101 after a panic, 102 if it runs out of memory, or 143 if a shutdown interrupts a write.

## What's proved
`stet prove` proves these rules for every input. The proofs begin with the entries, addresses and commands that the readers produce, and trust the store library to keep rows and to have a confirmed change on disk. They assume that no two different messages have the same SHA-256.

**Who is suspended**
- A new message suspends exactly the listed subscribers whose own entry is a permanent failure, and nobody else.
- An entry is its final recipient's own, unless its `Original-Recipient` is read as another address, or has an @ and can't be read. Then it's nobody's.
- A message that's sent again suspends nobody, even if its report was removed. If it wasn't, the message gets the same id.
- No message changes the list or lifts a suspension, and nothing empties the list. A new list changes nothing else, and a lift leaves the other suspensions, the list and the reports alone.
- The mailing list is exactly the subscribers who aren't suspended, and a standing agrees with it.

**Why they're suspended**
- No change to the store can suspend someone without their own permanent failure and a saved report, or replace their first reason.
- No change can alter a message, remove it without its report or its report without it, or remove a report that a suspension names.
- If the store began empty, the status and diagnostic that a suspension shows are those of the subscriber's own entry in the saved report.

**The history**
- A new readable report adds one event for each entry, in order, with that entry's fields and the right outcome. A lift adds one. An unreadable report, a repeat, a new list and a refused lift add none.
- No change can alter or remove an event.
- If the store began empty, an address is suspended exactly when its last `suspended` or `lifted` event is a `suspended` one, which has the suspension's time, reason and report. The same holds for an older suspension once it has its event.

**Clearing out**
- A removal works in batches. Of the reports that a batch reaches, it removes exactly those that were received before the time and that no suspension names. It counts them rightly, and changes nothing else.

**The replies**
- After LHLO, any sender can open a transaction, unless one is open. Within one, a recipient is accepted exactly when it's a bounce mailbox and fewer than 1,000 came before it. Any other gets a code of 400 or more. Unless the connection ends, that answer is sent once, before the next command is read.
- Unless the connection ends, the 354 is followed by one final reply for each accepted recipient, in order, and nothing else.
- A final reply is a success exactly when the store has confirmed that the bytes which were read are saved. Any refusal is temporary, unless the message is too large.

## What's checked as it runs
A change to the list, a lift or a removal isn't saved unless a signed-in member of staff made it. The proved rules that begin with "No change" are also checked before every save.

## What's only tested
`stet test --scripts` tries the rest on examples, on generated input and against plain models.
- **The readers** have to find a report's entries, and read addresses, lists, times and LMTP commands. No damaged or enclosed report may give anyone another's action or status.
- **A connection** has to match mailboxes, read the message after DATA, find its end, limit its size, remove doubled dots, word each final reply and begin the next transaction.
- **The routes** have to pass on the right values, and get the addresses, JSON, filters, pages and downloads right. A call that gets 400 changes nothing. Without a token, no route or LMTP reply tells who is listed or suspended.
- **A whole removal** has to reach every report but those saved meanwhile, add up the counts and free the room. A report's `received` has to be when it first arrived.
- **A confirmed report, lift or removal** has to survive simulated crashes, power failures, disk faults and races.
- **Data from before the history** has to open, and give each suspension one event, in the right order.
- **The built server** has to handle the largest inputs, and save and clear out the largest reports in 768 MiB. The scripts in slow/, which are run by hand, try a million events, the removal of 100,000 reports, and the advice on a disk quota.

## The history
Each entry of a new readable report makes an event. That has the report's time (`at`) and id (`report`), the `Final-Recipient` (`address`), any different `Original-Recipient` (`original`), and the `action`, `status` and `diagnostic`. A field with no value is left out. Its `outcome` is the first of these that applies:

| Outcome | What it means |
|-|-|
| `not-permanent` | The action isn't `failed`, or the status doesn't begin with 5. |
| `no-address` | The `Final-Recipient` can't be read as an address. |
| `forwarded` | The mail was first addressed to someone else. |
| `not-listed` | The address isn't on the list. |
| `already-suspended` | It was suspended before, perhaps by an earlier entry of this report. |
| `suspended` | This entry suspended it. |

A lift makes an event whose outcome is `lifted`. It has `at`, `address`, who did it (`by`), any `note`, and the `status`, `diagnostic` and `report` of the suspension that it ended.

## Forwarded reminders
An entry whose `Original-Recipient` and `Final-Recipient` are different addresses suspends neither. So **address each reminder to the subscriber,** since one that's sent through an alias may suspend nobody. Likewise, a subscriber whose mail is forwarded to a dead mailbox may keep getting reminders. If `Original-Recipient` is missing, or has no @, a forward can't be noticed, and the entry counts for its `Final-Recipient`.

## Clearing out reports
`DELETE /reports?before=2026-01-01T00:00:00Z` removes the reports whose `received` is earlier, with their messages, and says how many, as in `{"removed":5000}`. The time is in RFC 3339, with any `+` written as `%2B`. The list, the suspensions and the history don't change, so an event may name a report that's gone.

- A report stays while a suspension names it, even if that address has left the list. Once its suspensions are lifted, the next call can remove it.
- 100,000 reports of 80 KB take about 40 seconds, and bounces are saved meanwhile. A call that fails or is cut short may have removed some, so send it again.
- The disk room comes back in the background. Most of it did so within a minute in our trials, and the rest is free within a day, if the server stays up.
- It works on a full disk, by using room that the store holds in reserve. If the disk takes no writes even then, the call gets 507. **It may not work once a quota is used up.**

### Under a disk quota
The store plans by the free room that `df` shows. Under a limit that `df` doesn't show, such as a user's quota, it begins merges that can't fit, and may spend its reserve on them. Once that quota is used up, clearing out may get 500, 503 or 507, or get 200 and free nothing, and bounces keep getting 451. A restart doesn't help, and a little more room may not. No confirmed report or event is lost. The sign is "the disk is full" in the log while `df` shows room.

**To avoid it,** limit the data folder in a way that `df` shows, as with a volume of its own. Otherwise, clear out reports whenever `du -sm data` reaches a third of the quota. Merges need the rest.

**To get out of it,** take these steps:
1. Stop the server. The mail system keeps its bounces meanwhile.
2. Give the folder room for twice its size and 500 MiB more, so 2,200 MiB in all for 850. Either raise the quota, or copy the whole folder to a disk that has that room, and pass the copy as `--data`.
3. Start the server, and send `DELETE /reports` again. Bounces are now saved.
4. Leave it running until the folder is under a third of the old quota. That took under a minute when every report was removed, but may take a day. If it stays larger, remove more reports, or keep the room.
5. Stop the server. Put the quota back, or replace the old folder with the copy, and start it again.

We tried both ways with a stand-in for a quota, and not with a real one.

## Data from before there was a history
On such data, the first start gives each suspension a `suspended` event before it listens, which takes about ten seconds for a million. Old reports make no other events. It can't start while the disk is full, and if it's cut short, the next start carries on. The earlier version can't open the data afterward, so keep a copy if you may go back.

## What's left out
- LMTP has LHLO, MAIL, RCPT, DATA, RSET, NOOP, VRFY (always 252) and QUIT, with PIPELINING, ENHANCEDSTATUSCODES, 8BITMIME and SIZE. It leaves out CHUNKING, STARTTLS, AUTH, SMTPUTF8, the DSN parameters, EXPN and HELP. It adds no trace headers, and has no postmaster unless a `--mailbox` names one.
- A report is read from a `multipart/report` message's own `message/delivery-status` part, and only by `Original-Recipient`, `Final-Recipient`, `Action`, `Status` and `Diagnostic-Code`. Bounces in free text, forwarded reports, a status in uuencode and `message/global-delivery-status` are saved as unreadable.
- Addresses are ASCII, and a `Final-Recipient` is of the type `rfc822`. An entry for any other, or for one that has a domain in square brackets, a backslash, a source route, or a comment in its middle, matches nobody.
