# Reviews

## 2027-01-06, at a8f6a56
One minor bug, which leaves a dead address on the mailing list. No confirmed report, lift or removal was lost, and nobody was suspended against the rules in NOTES.md.

### Bug: a sound report is called damaged if a line of its text begins with `multipart/report`
- **Input.** List ann@example.com and bo@example.com. Deliver sample.eml, with its one line of text for people changed to these two:

      Your reminder didn't reach everyone. This notice is in the
      multipart/report format.

- **The right answer.** Ann is suspended with 5.1.1, and both entries make events, as happens when the same words are on one line. README.md says that a report is read from its own status part, and none of NOTES.md's reasons for an unreadable one applies: the MIME is whole, and no other report begins in it.
- **What it did.** It answered 250, and saved the report as unreadable, with "its MIME structure is damaged or cut short". Ann stayed on the mailing list, and there were no events. The same happened with the line `Multipart/report message follows.` before the first boundary.

### For the owner to decide
Each was seen on the built server. Most are deliberate, and in README.md or NOTES.md.
1. **Clearing out may free nothing.** With 5,000 bounces of 80 KB that each suspended someone, `DELETE /reports?before=2100-01-01T00:00:00Z` gave `{"removed":0}` and left about 660 MB, even after those addresses left the list. The answer doesn't say that any were kept. The only way to free them is to lift each suspension, which mails any that are still listed again. The ticket makes no such exception. This is NOTES.md's open question.
2. **Someone else's failure can still suspend Ann,** if its `Original-Recipient` plainly names him but isn't read. With Ann as the `Final-Recipient` and 5.7.1, each of `utf-8; bo@example.com`, `rfc822; bö@example.com`, `rfc822; bo@[192.0.2.1]` and a bare `<bo@example.com>` suspended her.
3. **A working address can be suspended** by a made-up report, by a refusal as spam (5.7.1), or by a full mailbox (5.2.2), even when the next entry says that its mail was delivered.
4. **A lift can be undone by the same bounce** if it comes again with one more `Received` line, since only identical bytes count as a repeat.
5. **A removal can take more than staff meant.** Sending one again with a time in the future removed a report that had arrived in between. That's so even with the same `Idempotency-Key`, which a lift honors. An unknown parameter, such as `dry=1`, is ignored, and the reports go.
6. **An empty `PUT /subscribers`,** as from a failed export, gets 200 and empties the mailing list.
7. **A dead address keeps getting reminders** if:
   - its bounce came before the list did, even if the bounce is sent again.
   - the report has `Ann@example.com` or `ann@example.com.` for ann@example.com.
   - its `Original-Recipient` is left encoded, as `ann+2Bmag@example.com` for ann+mag@example.com, which counts as `forwarded`.
   - the report has one flaw, such as `Status: 5.1.1 user unknown`, a diagnostic's second line that isn't indented, or someone else's `Action: deferred`.
   - the report is sound, but has 10,001 entries, or a status in quoted-printable with no blank line before the next boundary.
8. **768 MiB has limits that README.md doesn't give.** It allows nine LMTP connections, and a tenth gets 421. Suspensions use it up too: with a million subscribers, and 240,000 suspensions with the longest diagnostics, the next 10 MiB report's connection was dropped with no final reply. Small bounces, lifts, removals and restarts still worked.

### What else was tried, and held
- **Removal.** Some 30 odd times and queries, a time exactly at `received` and just after it, no token or a wrong one, a cursor into removed reports, a report that two suspensions name, and a removed message sent again.
- **Crashes and races.** On 10,000 reports, four kills during a removal, and then four removals at once, left just the right reports, byte for byte, with the history unchanged. The four counts added up. Forty messages of 10 MiB that were sent after a removal began all stayed.
- **Size.** With 768 MiB, one call removed 100,000 reports of 250 KB in 63 s. The data fell from 24 GB to 156 MB within another 10 s.
- **Reports and LMTP.** Nested parts, an enclosed message that's cut short, boundaries that begin alike, a quoted status, bare LFs, 10,000 entries, an empty message, and a pipelined session with refused and repeated recipients.
- **The store.** Failing writes gave 451 and 507, and then it recovered. A second server on the same data, through a link, exited with 3, and a journal that was cut short gave 4.

A disk that's really full, a clock that's set back and an earlier version's data weren't tried.

## 2027-01-06, at d787e84
This looked where the review above didn't. It found one bug, which needs a disk quota. Nothing confirmed was lost, and nobody was suspended against the rules. The bug above is still open.

### Bug: once a disk quota is used up, clearing out fails or frees nothing, and bounces stay refused
- **Input.** Limit the data folder to 1,024 MiB in a way that `df` doesn't show, as a user's quota does. Deliver different bounces of 80 KB, each with Ann `delayed` and 60,000 random bytes in Base64. Retry each second after a 451, until none has been saved for 40 s. Then send `DELETE /reports?before=2100-01-01T00:00:00Z`.
- **The quota was a stand-in.** The built server ran unchanged, with 768 MiB, under a ptrace wrapper. That cut short, or failed with EDQUOT, any write or `fallocate` that would take the folder past the limit, and left `fstatfs` alone. A real quota wasn't tried.
- **The right answer.** 200, with the reports gone, and then bounces are saved again. That's what the ticket is for, and README.md says that it "works on a full disk, by using room that the store holds in reserve".
- **What it did.** By the time of the call the reserve, store/room, was gone. Three runs of four stayed stuck, even after a restart:

  | Quota | The call | Afterward |
  |-|-|-|
  | 1,024 MiB | 503, and none of 9,583 removed | Every bounce got 451, and every call 503. Another 100 MiB didn't help, but 200 did |
  | 700 MiB | 500, and 1,880 of 8,680 left | The same, until it had another 50 MiB |
  | 700 MiB | 200, and all 8,539 removed | The folder stayed full and every bounce was refused, for the four minutes that it was watched |
  | 400 MiB | 200, and all 2,388 removed | It recovered |

- **An ordinary full disk held.** When the wrapper gave ENOSPC, and `fstatfs` showed the room that was left, all 13 runs recovered. Those had 400 MiB to 2 GiB, and removed all, half or a quarter of the reports.

### For the owner to decide
1. **A missing data folder silently ends every suspension.** With the folder moved away, the server starts empty, with only a warning in its log. The next list puts suspended Ann back on the mailing list. The default, `data`, depends on where the server is started. The warning says that `DATA_THERE=1` prevents this, but README.md doesn't mention it.
2. **After a full disk, the room may not come back within a minute.** With every bounce but one removed, an idle server still held 1,005 of 1,024 MiB two minutes later, and another 686 of 700. It came back as new bounces arrived, and one of 1,501 was refused. README.md only promises a day.
3. **A dead address also keeps getting reminders** after each of these changes to sample.eml. NOTES.md doesn't give the first three, which make it unreadable:
   - The `Subject` has a second line that isn't indented.
   - The status part has `Content-Transfer-Encoding: 7-bit`.
   - A folded diagnostic has an indented line with just a no-break space.
   - The list and `Original-Recipient` have `Ann@example.com`, and the `Final-Recipient` is in lower case. That counts as `forwarded`, though the list spells her as the reminder did.
4. **A damaged cursor gets 200 and the first page again,** so a script that mangles one may count people twice, or never end.

### What else was tried, and held
- **Earlier versions' data,** saved by builds of 2cd14c6 and 35d42d1, with 54,000 suspensions and eight kills during the first start. Each suspension got one event, clearing out kept their reports, and resending an old bounce didn't undo its lift. The old builds then refused the data, and left it usable.
- **The clock,** as the server saw it, set back 30 s and a day, and forward 400 days and back. Reports and events kept their order, and a removal went by `received`.
- **LMTP.** Six SIGTERMs among eight busy clients, after which just the confirmed messages were there, byte for byte. Messages within three bytes of 10 MiB, with their ends sent a byte at a time. The five- and ten-minute limits in real time, and 34,000 messages on one connection.
- **Reports.** Some 120 odd ones, varying the boundary, comments, RFC 2231 parameters, headers and diagnostics. None of the 10 MiB ones took over 1.2 s.
- **Staff.** Lifting 15 odd addresses by path and by query, odd notes, an `Idempotency-Key` used for two lifts, a list whose upload is cut short, and 500 wrong tokens. With a million subscribers in 768 MiB, nine 10 MB bounces at once were saved and downloaded.
