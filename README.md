# Renewal Mail Bounce Sink
An LMTP server (RFC 2033) for a magazine's bounced renewal reminders. It saves each bounce, answers separately for each bounce mailbox, and reads the delivery report inside (RFC 3464). A subscriber is suspended when their own entry has `Action: failed` and a `Status` that begins with 5. Staff supply the list, and see the suspensions, by HTTP.

## Running it
    stet build
    export TOKEN=$(od -An -N16 -tx1 /dev/urandom | tr -d ' ')
    STAFF_TOKENS=pat:$TOKEN tmp/main --listen 127.0.0.1:2424 --staff 127.0.0.1:8080 \
      --mailbox bounces@mag.example --data data &

Repeat `--mailbox` for each bounce mailbox. `STAFF_TOKENS` has `name:token` pairs, with commas between them. LMTP has no sign-in and neither port has TLS, so keep both on a network that you trust. SIGTERM stops the server.

Supply the list, deliver a bounce as the mail system would, and see the result:

    staff() { curl -s -H "Authorization: Bearer $TOKEN" "127.0.0.1:8080$@"; }
    printf 'ann@example.com\nbo@example.com\n' | staff /subscribers -X PUT --data-binary @-
    python3 -c 'import smtplib; smtplib.LMTP("127.0.0.1", 2424).sendmail("", "bounces@mag.example", open("sample.eml").read())'
    staff /suspensions     # Ann, whose mailbox is gone, and the reason
    staff /mailing-list    # Bo, whose mail was only delayed

| Route | What it does |
|-|-|
| `PUT /subscribers` | Replaces the list with the body, which has one address on each line |
| `GET /mailing-list` | Lists the subscribers who aren't suspended. **Send reminders to this list**, since that's how a suspension takes effect |
| `GET /suspensions` | Lists who is suspended and since when, with the status, the diagnostic and the report's id |
| `DELETE /suspensions/ADDRESS` | Lifts a suspension |
| `GET /reports` | Lists what has arrived, newest first, with the reason for any that's unreadable |
| `GET /reports/ID` | Downloads a report's whole message |

Suspensions and reports come 100 at a time. If a reply has `next`, pass that as `?cursor=` for more.

After a message, each accepted recipient gets 250 if it's on disk, 451 if it may not be, or 552 if it's over 10 MiB. An unreadable report is saved and gets 250 too. [NOTES.md](NOTES.md) has the other rules, and the open questions.

## What's left out of the standards
- **LMTP** has LHLO, MAIL, RCPT, DATA, RSET, NOOP, VRFY (always 252) and QUIT, with PIPELINING, ENHANCEDSTATUSCODES, 8BITMIME and SIZE. It leaves out CHUNKING, STARTTLS, AUTH, SMTPUTF8, the DSN parameters, EXPN and HELP. It adds no trace headers, and has no postmaster unless a `--mailbox` names one.
- **Reports** are read from a `multipart/report` message's own `message/delivery-status` part, and only by `Final-Recipient`, `Action`, `Status` and `Diagnostic-Code`. Bounces in free text, forwarded reports and `message/global-delivery-status` are saved as unreadable.
- **Addresses** are ASCII, of the type `rfc822`. An entry for any other, or for one with a domain in square brackets or a backslash, matches nobody.

## What's proved
The proofs take the store library's word for how it keeps rows.
- Given the entries that were read from a new message, it suspends exactly the listed subscribers whose own entry is `failed` with a status that begins with 5. If it's unreadable, or only reports good news or temporary trouble for someone, nothing changes for them. **Reading the entries from the message, and standardizing addresses, are only tested.**
- No change to the store can suspend someone without such an entry and a saved report, remove a report, or alter its message. Those rules are also checked before every save.
- The mailing list is exactly the subscribers who aren't suspended, and replacing the list leaves the suspensions alone.
- A message's recipients are exactly those that were accepted in its transaction, and one final reply is made for each, in order. A reply is a success only after the store has confirmed the change. Which recipients are accepted, and writing the replies to the socket, are only tested.

The rest is only tested. That includes the LMTP syntax, the staff's routes and tokens, and that a confirmed report survives crashes, power failures and disk faults. test/run.py runs the built server on the largest messages and lists.
