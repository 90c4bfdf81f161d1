// The types that are saved. Their rules, and each job that changes them, are parts in state/.
part state/rules, state/subscribers, state/receiving, state/clearing_out, state/upgrading

import sha256
import server/saved_state
import server/store
import ./address { Address }
import ./bounce { Reading }
import ./delivery_status { Action, Entry }
import ./history { Event, History, Outcome }
import ./session { mailboxes_reached, Envelope }
import ./unreadable { Unreadable }

pub data Subscriber {}

// A message that arrived, whether or not it could be read as a delivery report.
pub data Report {
  received: Moment,
  sender: Text,
  mailboxes: List<Text>,
  deliveries: Int,  // how many times the same bytes arrived
  problem: Unreadable?,
  suspended: Int,  // how many subscribers it suspended
}

// A report's bytes are kept apart, so that listing reports doesn't read them.
pub data Message { bytes: List<u8> }

type Digest = [u8; 32]  // The SHA-256 of a message.

// Why someone is suspended: what their own entry in a report said.
//
// The rules fix three of these fields, but they stay because they're saved. Think before adding
// one, since the server would then have to write as it opens older data, and can't on a full disk.
pub data Reason {
  recipient: Address?,        // the final recipient, who is the subscriber
  original: Address? = none,  // the original recipient if that's another address, so always none
  action: Action,             // always failed
  status: Text,
  diagnostic: Text?,
}

fn Reason.of(entry: Entry) -> Reason {
  Reason {
    recipient: entry.final_recipient,
    original: entry.original_recipient.other_address(),
    action: entry.action,
    status: entry.status,
    diagnostic: entry.diagnostic,
  }
}

// This is kept apart from the list, so that someone who leaves the list and returns stays
// suspended.
pub data Suspension { since: Moment, report_id: Text, reason: Reason }

pub Suspension is store.Row { reason as "entry" }

pub data SuspensionIndexes { report: store.Index<Text> }

pub SuspensionIndexes is store.Indexes<Address, Suspension> {
  fn add_keys(edit self, _address: Address, suspension: Suspension) {
    @report.add(suspension.report_id)
  }
}

pub type State {
  pub readonly subscribers: store.Table<Address, Subscriber> = store.Table(),
  pub readonly suspensions: store.Table<Address, Suspension, store.InMemory, SuspensionIndexes> =
    store.Table(),
  pub readonly reports: store.Table<Text, Report, store.OnDisk> = store.Table(),
  pub readonly messages: store.Table<Text, Message, store.OnDisk> = store.Table(),
  report_ids: store.Table<Digest, Text, store.OnDisk> = store.Table(),  // These outlast reports.
  pub readonly history: History = History(),
}

pub State is store.Tables

pub const database = saved_state.Database<State>.new()
