// What came of each entry in a report, and each lift by staff. Events are only ever added.
import sha256
import server/store
import ./address { Address }
import ./delivery_status { Action, Entry }

pub table Outcome   | label: Str {
  not_permanent     | "not-permanent"
  no_address        | "no-address"
  forwarded         | "forwarded"
  not_listed        | "not-listed"
  already_suspended | "already-suspended"
  suspended         | "suspended"
  lifted            | "lifted"
}

pub fn Outcome.from_label(label: Str) -> Outcome? {
  Outcome.all.first_where(outcome => outcome.label == label)
}

// A lift has the status, diagnostic and report of the suspension that it ended, and no action.
pub data Event {
  at: Moment,
  outcome: Outcome,
  address: Address?,   // the final recipient
  original: Address?,  // the original recipient, if that's another address
  action: Action?,
  status: Text,
  diagnostic: Text?,
  report_id: Text,
  by: Text? = none,  // who lifted it
  note: Text? = none,
}

pub fn Event.of_entry(entry: Entry, outcome: Outcome, report_id: Str, at: Moment) -> Event {
  Event {
    at,
    outcome,
    address: entry.final_recipient,
    original: entry.original_recipient.other_address(),
    action: entry.action,
    status: entry.status,
    diagnostic: entry.diagnostic,
    report_id,
  }
}

// Four of an event's index keys stand for an address. Whole ones would nearly double what the
// largest report writes, and the memory that saving it takes. Two addresses may share one.
type Fingerprint = u64

fn fingerprint(address: Address) -> Fingerprint {
  sha256.sha256(Text(address)).be64(0) else panic("a digest has 32 bytes")
}

// Each choice of filters has an index, so that a page never has to scan for its events.
pub data EventIndexes {
  address: store.Index<Fingerprint>,
  outcome: store.Index<Text>,
  both: store.Index<(Fingerprint, Text)>,
}

pub EventIndexes is store.Indexes<Int, Event> {
  fn add_keys(edit self, _number: Int, event: Event) {
    @outcome.add(event.outcome.name)
    for named in [event.address, event.original] {
      key = fingerprint(named else continue)
      @address.add(key)
      @both.add((key, event.outcome.name))
    }
  }
}

// Events are numbered from 0 as they're made, since times can tie or go back.
pub type History {
  pub readonly events: store.Table<Int, Event, store.OnDisk, EventIndexes> = store.Table(),
  pub readonly size: Size = 0,
}

pub History is store.Tables

pub fn History.new() -> History { History {} }

pub spec fn History.has_no_gaps(self) -> Bool {
  every number: Int { (@events.row(number) is not none) == (0 <= number < @size) }
}

spec fn decides(event: Event, address: Address) -> Bool {
  event.address == address and event.outcome is :suspended | :lifted
}

// The last event that suspended this address or lifted its suspension.
pub spec fn History.last_decision(self, address: Address) -> Event? {
  @last_decision_before(@size, address)
}

spec fn History.last_decision_before(self, end: Int, address: Address) -> Event? {
  if end <= 0 { return none }
  if @events.row(end - 1) is some(event) and decides(event, address) { return event }
  @last_decision_before(end - 1, address)
}

pub fn History.add(edit self, event: Event) {
  claim @size == old @size + 1 and @events.row(old @size) == event
  claim (old @events).row(old @size) is none and @events.differs_only_at(old @events, old @size)
  claim every address: Address {
    @last_decision(address)
      == if decides(event, address) { some(event) } else { (old self).last_decision(address) }
  }

  @events.insert(@size, event)
  @size += 1
}

// The events that name this address and have this outcome, if given, with the last made first.
pub fn History.page(
  self,
  address: Address?,
  outcome: Outcome?,
  cursor: Str,
  limit: Int,
) -> store.Page<Event> {
  matches = match (address, outcome) {
    (none, none) => return @events.all().reversed().page(cursor, limit, (_, event) => event)
    (some(whom), none) => @events.all_with_key(it => it.address, fingerprint(whom))
    (none, some(what)) => @events.all_with_key(it => it.outcome, what.name)
    (some(whom), some(what)) => @events.all_with_key(it => it.both, (fingerprint(whom), what.name))
  }

  matches.reversed().page(cursor, limit, (_, event) => {
    if address is none or event.address == address or event.original == address {
      event
    } else {
      none
    }
  })
}
