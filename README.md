# Renewal Mail Bounce Sink
An LMTP server that saves bounced renewal reminders, and suspends mail to subscribers whose addresses have failed permanently. It's being built, and so far only takes the subscriber list.
