// The order of commands on one connection, and which recipients it has accepted. Nothing here
// waits.
import ./address { Address }
import ./commands { Command }
import ./replies { Reply }

const max_recipients = 1_000  // RFC 5321, 4.5.3.1.8, asks for at least 100.

// The recipients are in the order of acceptance. One that was given twice is here twice, since each
// RCPT is owed its own final reply (RFC 2033, 4.2).
pub data Envelope { sender: Text, recipients: List<Text> }

type Phase = before_lhlo | between_messages | in_transaction(Envelope)

pub type Session { phase: Phase = :before_lhlo }

// What the connection has to do next.
pub type Step = reply(Reply) | list_extensions | receive_message(Envelope) | close

pub fn Session.new() -> Session { Session {} }

// The recipients that would be owed a final reply if a message came now.
spec fn Session.owed(self) -> [Text] {
  if @phase is :in_transaction(envelope) { envelope.recipients } else { [] }
}

pub fn Session.handle(edit self, command: Command, mailboxes: [Address]) -> Step {
  spec earlier = (old self).owed()

  // A recipient is owed a reply exactly when it's told that it was accepted, and keeps its place
  // until the message comes or the client starts again.
  claim match (command, result) {
    (:rcpt(recipient), :reply(:recipient_ok)) => @owed() == earlier + [recipient]
    (:data, :receive_message(envelope)) => envelope.recipients == earlier and @owed().is_empty()
    (_, :reply(:recipient_ok) | :receive_message(_)) => false
    (:lhlo | :rset, _) => @owed().is_empty()
    else => @owed() == earlier
  }

  // The client only reads the code, so no other answer to RCPT may look like an acceptance.
  claim if command is :rcpt(_) {
    result is :reply(reply)
      and if reply is :recipient_ok { reply.code == 250 } else { reply.code >= 400 }
  }

  // Within a transaction and its limit, just the bounce mailboxes are accepted.
  claim if command is :rcpt(recipient) {
    (result is :reply(:recipient_ok))
      == (old @phase is :in_transaction(_)
        and earlier.size < 1_000
        and is_bounce_mailbox(recipient, mailboxes))
  }

  // After LHLO, any sender can open a transaction, unless one is open.
  claim (@phase is :before_lhlo) == (old @phase is :before_lhlo and command is not :lhlo)
  claim if command is :mail(_) and old @phase is :between_messages {
    result is :reply(:sender_ok) and @phase is :in_transaction(_)
  }

  // A message is taken exactly when someone is there to be answered for it.
  claim (result is :receive_message(_)) == (command is :data and not earlier.is_empty())

  match command {
    :lhlo => {
      @phase = :between_messages
      :list_extensions
    }
    :mail(sender) => :reply(@open_transaction(sender))
    :rcpt(recipient) => :reply(@add_recipient(recipient, mailboxes))
    :data => @end_transaction()
    :rset => {
      if @phase is :in_transaction(_) { @phase = :between_messages }
      :reply(:ok)
    }
    :noop => :reply(:ok)
    :vrfy => :reply(:cannot_verify)
    :quit => :close
  }
}

fn Session.open_transaction(edit self, sender: Str) -> Reply {
  match @phase {
    :before_lhlo => :needs_lhlo
    :in_transaction(_) => :nested_mail
    :between_messages => {
      @phase = :in_transaction(Envelope { sender, recipients: [] })
      :sender_ok
    }
  }
}

fn Session.add_recipient(edit self, recipient: Str, mailboxes: [Address]) -> Reply {
  if edit @phase is :in_transaction(envelope) {
    if not is_bounce_mailbox(recipient, mailboxes) { return :unknown_mailbox }
    if envelope.recipients.size >= max_recipients { return :too_many_recipients }
    envelope.recipients.push(recipient)
    return :recipient_ok
  }

  :needs_mail
}

fn Session.end_transaction(edit self) -> Step {
  :in_transaction(envelope) = copy @phase else return :reply(:needs_mail)
  if envelope.recipients.is_empty() { return :reply(:needs_recipient) }
  @phase = :between_messages
  :receive_message(envelope)
}

fn is_bounce_mailbox(recipient: Str, mailboxes: [Address]) -> Bool {
  address = Address.parse(recipient) else return false
  mailboxes.any(mailbox => mailbox_name(mailbox) == mailbox_name(address))
}

// Names each mailbox once, however many ways these accepted recipients spell it.
pub fn mailboxes_reached(recipients: [Text]) -> List<Text> {
  Set.of(recipients.map(recipient => {
    mailbox_name(Address.parse(recipient) else panic("an accepted recipient is an address"))
  })).keys()
}

// These are the magazine's own mailboxes, so unlike a subscriber's address they ignore case.
fn mailbox_name(address: Address) -> Text { Text(address).lower_ascii() }
