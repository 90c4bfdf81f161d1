# Reviews

## 2027-01-06, at a8f6a56
One minor bug, which leaves a dead address on the mailing list. No confirmed report, lift or removal was lost, and nobody was suspended against the rules in NOTES.md.

### Bug: a sound report is called damaged if a line of its text begins with `multipart/report`
- **Input.** List ann@example.com and bo@example.com. Deliver sample.eml, with its one line of text for people changed to these two:

      Your reminder didn't reach everyone. This notice is in the
      multipart/report format.

- **The right answer.** Ann is suspended with 5.1.1, and both entries make events, as happens when the same words are on one line. README.md says that a report is read from its own status part, and none of NOTES.md's reasons for an unreadable one applies: the MIME is whole, and no other report begins in it.
- **What it did.** It answered 250, and saved the report as unreadable, with "its MIME structure is damaged or cut short". Ann stayed on the mailing list, and there were no events. The same happened with the line `Multipart/report message follows.` before the first boundary.

### For the owner to decide
Each was seen on the built server. Most are deliberate, and in README.md or NOTES.md.
1. **Clearing out may free nothing.** With 5,000 bounces of 80 KB that each suspended someone, `DELETE /reports?before=2100-01-01T00:00:00Z` gave `{"removed":0}` and left about 660 MB, even after those addresses left the list. The answer doesn't say that any were kept. The only way to free them is to lift each suspension, which mails any that are still listed again. The ticket makes no such exception. This is NOTES.md's open question.
2. **Someone else's failure can still suspend Ann,** if its `Original-Recipient` plainly names him but isn't read. With Ann as the `Final-Recipient` and 5.7.1, each of `utf-8; bo@example.com`, `rfc822; bö@example.com`, `rfc822; bo@[192.0.2.1]` and a bare `<bo@example.com>` suspended her.
3. **A working address can be suspended** by a made-up report, by a refusal as spam (5.7.1), or by a full mailbox (5.2.2), even when the next entry says that its mail was delivered.
4. **A lift can be undone by the same bounce** if it comes again with one more `Received` line, since only identical bytes count as a repeat.
5. **A removal can take more than staff meant.** Sending one again with a time in the future removed a report that had arrived in between. That's so even with the same `Idempotency-Key`, which a lift honors. An unknown parameter, such as `dry=1`, is ignored, and the reports go.
6. **An empty `PUT /subscribers`,** as from a failed export, gets 200 and empties the mailing list.
7. **A dead address keeps getting reminders** if:
   - its bounce came before the list did, even if the bounce is sent again.
   - the report has `Ann@example.com` or `ann@example.com.` for ann@example.com.
   - its `Original-Recipient` is left encoded, as `ann+2Bmag@example.com` for ann+mag@example.com, which counts as `forwarded`.
   - the report has one flaw, such as `Status: 5.1.1 user unknown`, a diagnostic's second line that isn't indented, or someone else's `Action: deferred`.
   - the report is sound, but has 10,001 entries, or a status in quoted-printable with no blank line before the next boundary.
8. **768 MiB has limits that README.md doesn't give.** It allows nine LMTP connections, and a tenth gets 421. Suspensions use it up too: with a million subscribers, and 240,000 suspensions with the longest diagnostics, the next 10 MiB report's connection was dropped with no final reply. Small bounces, lifts, removals and restarts still worked.

### What else was tried, and held
- **Removal.** Some 30 odd times and queries, a time exactly at `received` and just after it, no token or a wrong one, a cursor into removed reports, a report that two suspensions name, and a removed message sent again.
- **Crashes and races.** On 10,000 reports, four kills during a removal, and then four removals at once, left just the right reports, byte for byte, with the history unchanged. The four counts added up. Forty messages of 10 MiB that were sent after a removal began all stayed.
- **Size.** With 768 MiB, one call removed 100,000 reports of 250 KB in 63 s. The data fell from 24 GB to 156 MB within another 10 s.
- **Reports and LMTP.** Nested parts, an enclosed message that's cut short, boundaries that begin alike, a quoted status, bare LFs, 10,000 entries, an empty message, and a pipelined session with refused and repeated recipients.
- **The store.** Failing writes gave 451 and 507, and then it recovered. A second server on the same data, through a link, exited with 3, and a journal that was cut short gave 4.

A disk that's really full, a clock that's set back and an earlier version's data weren't tried.
