// The stored data, and the rules that every change to it has to follow.
import server/saved_state
import server/store
import ./address { Address }

pub data Subscriber {}

pub type State { pub readonly subscribers: store.Table<Address, Subscriber> = store.Table() }

pub State is store.Tables

pub const database = saved_state.Database<State>.new()

pub State is saved_state.Stored {
  fn rules(_before: State, _after: State, edit _tx: saved_state.Tx) {}
}

// Only the rows that differ are written, so supplying much the same list again is cheap.
pub fn State.replace_subscribers(edit self, list: Set<Address>) {
  for address in @subscribers.all().keys() {
    if not list.has(address) { @subscribers.remove(address) }
  }

  for address in list {
    if not @subscribers.has(address) { @subscribers.insert(address, Subscriber {}) }
  }
}
