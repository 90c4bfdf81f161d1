// The stored data, and the rules that every change to it has to follow.
import server/saved_state
import server/store
import ./address { Address }
import ./session { Envelope }

pub data Subscriber {}

// A message that arrived, whether or not it could be read as a delivery report.
pub data Report { received: Moment, sender: Text, mailboxes: List<Text> }

// A report's bytes are kept apart, so that listing reports doesn't read them.
pub data Message { bytes: List<u8> }

pub type State {
  pub readonly subscribers: store.Table<Address, Subscriber> = store.Table(),
  pub readonly reports: store.Table<Text, Report, store.OnDisk> = store.Table(),
  pub readonly messages: store.Table<Text, Message, store.OnDisk> = store.Table(),
}

pub State is store.Tables

pub const database = saved_state.Database<State>.new()

pub State is saved_state.Stored {
  fn rules(_before: State, _after: State, edit _tx: saved_state.Tx) {}
}

// Only the rows that differ are written, so supplying much the same list again is cheap.
pub fn State.replace_subscribers(edit self, list: Set<Address>) {
  for address in @subscribers.all().keys() {
    if not list.has(address) { @subscribers.remove(address) }
  }

  for address in list {
    if not @subscribers.has(address) { @subscribers.insert(address, Subscriber {}) }
  }
}

pub fn State.add_report(edit self, id: Str, now: Moment, envelope: Envelope, message: [u8]) {
  mailboxes = Set.of(envelope.recipients).keys()
  @reports.insert(id, Report { received: now, sender: envelope.sender, mailboxes })
  @messages.insert(id, Message { bytes: message })
}
