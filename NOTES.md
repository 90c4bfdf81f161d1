# Notes

## Open questions about the spec
1. **Whose entry is it when mail was forwarded?** An entry belongs to its `Final-Recipient`, the mailbox that its `Action` and `Status` describe. `Original-Recipient` never suspends anyone, since that address may also forward to mailboxes that work. So a subscriber whose only forward is dead keeps getting reminders.
2. **Is `Ann@example.com` the subscriber `ann@example.com`?** No. Only the domain ignores case, since the two may be different people's mailboxes. So the list has to spell each address as the reminders do.
3. **Should a report be believed?** Anyone can mail a made-up report to a bounce mailbox, and the spec gives no way to tell. Every readable report is believed, and staff can lift a suspension.
4. **Does every 5.x.x count?** Yes, as the spec says, including a full mailbox (5.2.2) and a refusal as spam (5.7.1), though the address may work again later.

## Rules that must always hold
1. My mail is only suspended if I'm on the list, and my own entry in a report says `failed` with a status that begins with 5.
2. Temporary trouble, an unreadable report or someone else's failure never cuts off my mail.
3. Each recipient that the server accepted gets exactly one final reply, in the order of acceptance, and a refused one gets none.
4. Once the server says that a report is saved, that report and its suspensions survive a crash or a power failure.
5. Staff can always see why someone is suspended, and nobody else can see or change anything.
