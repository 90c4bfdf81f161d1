// Saves data with the types that the version before the history had (saved/0001).
import sha256
import server/rules
import server/saved_state
import server/saved_state_disk
import server/store
import ../address { Address }
import ../delivery_status { Action }
import ../samples { entry, original_recipient, report }
import ../state { Message, Report, Subscriber }

data Entry { recipient: Address?, action: Action, status: Text, diagnostic: Text? }
data Suspension { since: Moment, report_id: Text, entry: Entry }

type State {
  subscribers: store.Table<Address, Subscriber> = store.Table(),
  suspensions: store.Table<Address, Suspension> = store.Table(),
  reports: store.Table<Text, Report, store.OnDisk> = store.Table(),
  messages: store.Table<Text, Message, store.OnDisk> = store.Table(),
  report_ids: store.Table<[u8; 32], Text, store.OnDisk> = store.Table(),
}

State is store.Tables

State is saved_state.Stored {
  fn rules(_before: State, _after: State, edit _tx: saved_state.Tx) {}
}

const database = saved_state.Database<State>.new()

const ann = Address(samples.ann)
const bo = Address(samples.alumnus)
const cy = Address(samples.cy)

pub const report_id = "0664634a107f584c84c741672a1d16c6"

// That version took no notice of this Original-Recipient.
pub const message = report([
  entry(Text(cy), "failed", "5.1.1"),
  original_recipient("utf-8; {bo}") + entry(Text(ann), "failed", "5.1.1"),
  entry(Text(bo), "failed", "4.4.7"),
])

// Lists all three, and saves the message with the suspensions that it caused.
pub fn save_report() {
  with saved_state.Store = saved_state_disk.open_in(database, "data") {
    database.change(rules.no_caller(), (state, tx) => {
      for address in [ann, bo, cy] { state.subscribers.insert(address, Subscriber {}) }
      for address in [cy, ann] {
        failure = Entry { recipient: address, action: :failed, status: "5.1.1", diagnostic: none }
        state.suspensions.insert(address, Suspension { since: tx.now, report_id, entry: failure })
      }

      state.reports.insert(report_id, Report {
        received: tx.now,
        sender: "",
        mailboxes: ["one@mag.example"],
        deliveries: 1,
        problem: none,
        suspended: 2,
      })

      state.messages.insert(report_id, Message { bytes: message.bytes })
      state.report_ids.insert(sha256.sha256(message), report_id)
    })

    database.close()
  }
}
