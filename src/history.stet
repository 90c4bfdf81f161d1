// What came of each entry in a report, and each lift by staff. Events are only ever added.
import server/store
import ./address { Address }
import ./delivery_status { Action, Entry }

pub table Outcome   | label: Str {
  not_permanent     | "not-permanent"
  no_address        | "no-address"
  forwarded         | "forwarded"
  not_listed        | "not-listed"
  already_suspended | "already-suspended"
  suspended         | "suspended"
  lifted            | "lifted"
}

// A lift has the status, diagnostic and report of the suspension that it ended, and no action.
pub data Event {
  at: Moment,
  outcome: Outcome,
  address: Address?,
  original: Address?,
  action: Action?,
  status: Text,
  diagnostic: Text?,
  report_id: Text,
  by: Text? = none,  // who lifted it
  note: Text? = none,
}

pub fn Event.of_entry(entry: Entry, outcome: Outcome, report_id: Str, at: Moment) -> Event {
  Event {
    at,
    outcome,
    address: entry.recipient,
    original: entry.original,
    action: entry.action,
    status: entry.status,
    diagnostic: entry.diagnostic,
    report_id,
  }
}

// Events are numbered from 0 as they're made, since times can tie or go back.
pub type History {
  pub readonly events: store.Table<Int, Event, store.OnDisk> = store.Table(),
  pub readonly size: Int = 0,
}

pub History is store.Tables

pub fn History.new() -> History { History {} }

pub fn History.add(edit self, take event: Event) {
  @events.insert(@size, event)
  @size += 1
}
