// The stored data, and the rules that every change to it has to follow.
import sha256
import server/saved_state
import server/store
import ./address { Address }
import ./bounce { Reading }
import ./delivery_status { Action, Entry }
import ./history { Event, History, Outcome }
import ./session { mailboxes_reached, Envelope }
import ./unreadable { Unreadable }

pub data Subscriber {}

// A message that arrived, whether or not it could be read as a delivery report.
pub data Report {
  received: Moment,
  sender: Text,
  mailboxes: List<Text>,
  deliveries: Int,  // how many times the same bytes arrived
  problem: Unreadable?,
  suspended: Int,  // how many subscribers it suspended
}

// A report's bytes are kept apart, so that listing reports doesn't read them.
pub data Message { bytes: List<u8> }

type Digest = [u8; 32]  // The SHA-256 of a message.

// Why someone is suspended: what their own entry in a report said.
//
// These fields have to stay as they're saved, even though the rules fix three of them. After any
// change the server would have to write as it opens older data, which it can't on a full disk.
pub data Reason {
  recipient: Address?,        // the final recipient, who is the subscriber
  original: Address? = none,  // the original recipient if that's another address, so always none
  action: Action,             // always failed
  status: Text,
  diagnostic: Text?,
}

fn Reason.of(entry: Entry) -> Reason {
  Reason {
    recipient: entry.final_recipient,
    original: entry.original_recipient.other_address(),
    action: entry.action,
    status: entry.status,
    diagnostic: entry.diagnostic,
  }
}

// This is kept apart from the list, so that someone who leaves the list and returns stays
// suspended.
pub data Suspension { since: Moment, report_id: Text, reason: Reason }

pub Suspension is store.Row { reason as "entry" }

pub data SuspensionIndexes { report: store.Index<Text> }

pub SuspensionIndexes is store.Indexes<Address, Suspension> {
  fn add_keys(edit self, _address: Address, suspension: Suspension) {
    @report.add(suspension.report_id)
  }
}

pub type State {
  pub readonly subscribers: store.Table<Address, Subscriber> = store.Table(),
  pub readonly suspensions: store.Table<Address, Suspension, store.InMemory, SuspensionIndexes> =
    store.Table(),
  pub readonly reports: store.Table<Text, Report, store.OnDisk> = store.Table(),
  pub readonly messages: store.Table<Text, Message, store.OnDisk> = store.Table(),
  report_ids: store.Table<Digest, Text, store.OnDisk> = store.Table(),
  pub readonly history: History = History(),
}

pub State is store.Tables

pub const database = saved_state.Database<State>.new()

pub State is saved_state.Stored {
  // This runs after every change, and nothing is saved if a rule is broken.
  fn rules(before: State, after: State, edit tx: saved_state.Tx) {
    has_cause = after.suspensions.all_changes(before.suspensions, (address, _, new_row) => {
      Suspension { reason, .. } = new_row else return true
      before.subscribers.has(address)
        and reason.recipient == address
        and reason.original is none
        and reason.action is :failed
        and reason.status.starts_with("5")
    })

    kept_cause = tx.keeps_rule("only a subscriber's own permanent failure suspends them", has_cause)
    proved require kept_cause

    has_first_reason = after.suspensions.all_changes(
      before.suspensions,
      (_, old_row, new_row) => old_row is none or new_row is none,
    )
    kept_reason = tx.keeps_rule("a suspension keeps its first reason", has_first_reason)
    proved require kept_reason

    has_report = after.suspensions.all_new_values(
      before.suspensions,
      suspension => suspension.report_id,
      id => after.reports.has(id) and after.messages.has(id),
    )
    kept_report = tx.keeps_rule("a suspension is saved with its report", has_report)
    proved require kept_report

    are_whole = after.messages.all_changes(before.messages, (id, old_row, new_row) => {
      old_row is none or (new_row is none and not after.reports.has(id))
    })
      and after.reports.all_changes(before.reports, (id, _, new_row) => {
        new_row is not none or not after.messages.has(id)
      })

    kept_whole = tx.keeps_rule("a message never changes, and is removed with its report", are_whole)
    proved require kept_whole

    has_evidence = after.reports.all_changes(
      before.reports,
      (id, _, new_row) => new_row is not none or not after.is_evidence(id),
    )
    kept_evidence = tx.keeps_rule("a report stays while a suspension names it", has_evidence)
    proved require kept_evidence

    // A digest outlasts its report, and only then may it be given to another.
    are_known = after.report_ids.all_changes(before.report_ids, (_, old_id, new_id) => {
      id = old_id else return true
      new_id is not none and not before.messages.has(id)
    })

    kept_digests = tx.keeps_rule("a saved message is always known by its digest", are_known)
    proved require kept_digests

    are_fixed = after.history.events.all_old_rows(before.history.events, _ => false)
    kept_events = tx.keeps_rule("an event is never changed or removed", are_fixed)
    proved require kept_events

    has_list = after.subscribers.size() > 0 or before.subscribers.size() == 0
    kept_list = tx.keeps_rule("the list is never emptied", has_list)
    proved require kept_list

    // Only a staff token gives a change a user. A proof can't see the sign-in, so this is guarded.
    is_permitted = tx.user_id != ""
      or (after.subscribers.all_changes(before.subscribers, (_, _, _) => false)
        and after.suspensions.all_old_rows(before.suspensions, _ => false))
    tx.guard_rule("only staff change the list or lift a suspension", is_permitted)

    removes_none = after.reports.all_changes(before.reports, (_, _, new_row) => new_row is not none)
    tx.guard_rule("only staff remove a report", tx.user_id != "" or removes_none)

    // These aren't checked as the server runs, since that would mean reading each report again, or
    // the whole history.
    if not tx.skips_proof {
      proved require if before.has_true_reasons() { after.has_true_reasons() }
      proved require if before.history.has_no_gaps() { after.history.has_no_gaps() }
      proved require every address: Address {
        if before.explains(address) { after.explains(address) }
      }
    }
  }
}

// Each suspension's reason can be read from the saved bytes of the report that it names.
spec fn State.has_true_reasons(self) -> Bool {
  every address: Address {
    if @suspensions.row(address) is some(suspension) {
      @messages.row(suspension.report_id) is some(message)
        and is_true_reason(suspension.reason, address, message.bytes)
    }
  }
}

// The message has a permanent failure that's this address's own, and the reason is what that says.
spec fn is_true_reason(reason: Reason, address: Address, message: [u8]) -> Bool {
  bounce.read_report(message) returns _
    and bounce.read_report(message) is :entries(entries)
    and any entry in entries { is_cause(entry, address) and quotes(reason, entry) }
}

spec fn quotes(reason: Reason, entry: Entry) -> Bool {
  reason.recipient == entry.final_recipient
    and reason.original is none
    and reason.action == entry.action
    and reason.status == entry.status
    and reason.diagnostic == entry.diagnostic
}

pub proof fn new_state_has_true_reasons() { claim State {}.has_true_reasons() }

// An address is suspended exactly when the last event that decided that suspended it, and that
// event gives the suspension's time, reason and report.
spec fn State.explains(self, address: Address) -> Bool {
  last = @history.last_decision(address)
  suspension = @suspensions.row(address) else return last?.outcome != Outcome.suspended
  last is some(event)
    and event.outcome is :suspended
    and event.at == suspension.since
    and gives_reason(event, suspension)
}

spec fn gives_reason(event: Event, suspension: Suspension) -> Bool {
  event.status == suspension.reason.status
    and event.diagnostic == suspension.reason.diagnostic
    and event.report_id == suspension.report_id
}

pub proof fn new_state_explains_everyone() {
  claim State {}.history.has_no_gaps() and every address: Address { State {}.explains(address) }
}

// ## Subscribers

spec fn State.is_listed(self, address: Address) -> Bool { @subscribers.row(address) is not none }

spec fn State.is_suspended(self, address: Address) -> Bool { @suspensions.row(address) is not none }

// The addresses that the next reminders may go to.
pub fn State.mailing_list(self) -> List<Address> {
  claim every address: Address {
    result.has(address) == (@is_listed(address) and not @is_suspended(address))
  }

  @subscribers.all().keys().filter(address => not @suspensions.has(address))
}

// Only the rows that differ are written, so supplying much the same list again is cheap.
pub fn State.replace_subscribers(edit self, list: Set<Address>) {
  claim every address: Address { @is_listed(address) == list.has(address) }
  claim identical(self, State { ..old self, subscribers: @subscribers })

  for address in @subscribers.all().keys() {
    if not list.has(address) { @subscribers.remove(address) }
  }

  for address in list {
    if not @subscribers.has(address) { @subscribers.insert(address, Subscriber {}) }
  }
}

// Returns false if the address wasn't suspended.
pub fn State.lift_suspension(
  edit self,
  address: Address,
  now: Moment,
  by: Str,
  note: Text?,
) -> Bool {
  claim result == (old self).is_suspended(address) and not @is_suspended(address)

  // Everyone else's suspension, the list and the reports are as they were.
  claim every other: Address {
    if other != address { @suspensions.row(other) == (old @suspensions).row(other) }
  }

  claim identical(self, State { ..old self, suspensions: @suspensions, history: @history })

  // A lift makes one event, about the suspension that it ended, and a refused one makes none.
  claim if (old @suspensions).row(address) is some(suspension) {
    @history.size == old @history.size + 1
      and @history.events.row(old @history.size) is some(event)
      and event.outcome is :lifted
      and event.at == now
      and event.address == address
      and event.by == by
      and event.note == note
      and event.original is none
      and event.action is none
      and gives_reason(event, suspension)
  } else {
    identical(@history, old @history)
  }

  ended = @suspensions.get(address) else return false
  @suspensions.remove(address)
  @history.add(Event {
    at: now,
    outcome: :lifted,
    address,
    original: none,
    action: none,
    status: ended.reason.status,
    diagnostic: ended.reason.diagnostic,
    report_id: ended.report_id,
    by,
    note,
  })

  true
}

// ## Reports

spec fn State.has_message(self, id: Str, bytes: [u8]) -> Bool {
  @messages.row(id) is some(saved) and saved.bytes == bytes
}

pub spec fn State.has_saved(self, id: Str, bytes: [u8]) -> Bool {
  @reports.row(id) is not none and @has_message(id, bytes)
}

spec fn has_failed_for_good(reading: Reading, address: Address) -> Bool {
  reading is :entries(entries) and any entry in entries { is_cause(entry, address) }
}

spec fn is_cause(entry: Entry, address: Address) -> Bool {
  entry.owner() == address and entry.action is :failed and entry.status.starts_with("5")
}

spec fn says_nothing_final(reading: Reading, address: Address) -> Bool {
  :entries(entries) = reading else return true
  every entry in entries {
    entry.owner() != address or entry.action is not :failed or entry.status.starts_with("4")
  }
}

// What should come of an entry, given the State before its report and the entries before it.
spec fn State.due_outcome(self, earlier: [Entry], entry: Entry) -> Outcome {
  if entry.action is not :failed or not entry.status.starts_with("5") { return :not_permanent }
  address = entry.final_recipient else return :no_address
  if entry.original_recipient is :other(_) | :illegible { return :forwarded }
  if not @is_listed(address) { return :not_listed }
  if @is_suspended(address) or any other in earlier { is_cause(other, address) } {
    :already_suspended
  } else {
    :suspended
  }
}

spec fn shows_entry(event: Event, entry: Entry, report_id: Str, at: Moment) -> Bool {
  event.at == at
    and event.address == entry.final_recipient
    and event.original == entry.original_recipient.other_address()
    and event.action == entry.action
    and event.status == entry.status
    and event.diagnostic == entry.diagnostic
    and event.report_id == report_id
    and event.by is none
    and event.note is none
}

// Since `before`, the history has gained just one event for each entry, in order.
spec fn State.has_events_for(
  self,
  before: State,
  entries: [Entry],
  report_id: Str,
  at: Moment,
) -> Bool {
  @history.size == before.history.size + entries.size and every i in 0..entries.size {
    @history.events.row(before.history.size + i) is some(event)
      and shows_entry(event, entries[i], report_id, at)
      and event.outcome == before.due_outcome(entries[..i], entries[i])
  }
}

// A message and what was worked out from it, before the change that other writers have to wait for.
pub type Arrival {
  envelope: Envelope,
  pub readonly message: [u8],
  digest: Digest,
  reading: Reading,
}
  claim bounce.read_report(@message) returns _ and @reading == bounce.read_report(@message)
  claim @digest == sha256.sha256(@message)

pub fn Arrival.new(envelope: Envelope, message: [u8]) -> Arrival {
  Arrival {
    envelope,
    message,
    digest: sha256.sha256(message),
    reading: bounce.read_report(message),
  }
}

// Saves a message, and returns its report's id. A client that misses a reply sends the message
// again, so one that's already saved is only counted, and one that was removed is only saved again.
// Neither may undo a lifted suspension.
pub fn State.receive(edit self, new_id: Str, now: Moment, arrival: Arrival) -> Text {
  // New or not, the id names a saved report with just these bytes.
  claim @has_saved(result, arrival.message)

  // A repeat of a saved message gets the id that it had before, and any other is known next time.
  spec earlier_id = (old @report_ids).row(arrival.digest)
  spec is_saved = earlier_id is some(id) and (old self).has_message(id, arrival.message)
  spec was_removed = earlier_id is some(id) and (old @messages).row(id) is none
  spec is_new = not is_saved and not was_removed
  claim if is_saved { earlier_id == result } else { result == new_id }
  claim if earlier_id is none or was_removed { @report_ids.row(arrival.digest) == result }

  // A new message suspends exactly the subscribers that it should.
  claim every address: Address {
    @is_suspended(address)
      == ((old self).is_suspended(address)
        or (is_new and @is_listed(address) and has_failed_for_good(arrival.reading, address)))
  }

  // Nobody's mail is cut off while all that's said about them is good news or temporary trouble.
  claim every address: Address {
    if says_nothing_final(arrival.reading, address) {
      @suspensions.row(address) == (old @suspensions).row(address)
    }
  }

  // No report changes the list, lifts a suspension or replaces its reason.
  claim identical(@subscribers, old @subscribers)
  claim every address: Address {
    if (old self).is_suspended(address) {
      @suspensions.row(address) == (old @suspensions).row(address)
    }
  }

  // A new suspension names this report, and its reason is that subscriber's own entry in it.
  claim every address: Address {
    if not (old self).is_suspended(address) and @suspensions.row(address) is some(suspension) {
      suspension.report_id == result
        and suspension.since == now
        and is_true_reason(suspension.reason, address, arrival.message)
    }
  }

  // Only a new, readable report makes events.
  claim if is_new and arrival.reading is :entries(entries) {
    @has_events_for(old self, entries, result, now)
  } else {
    identical(@history, old @history)
  }

  if @report_ids.get(arrival.digest) is some(id) {
    saved = @messages.get(id) else {
      @add_report(new_id, now, arrival, is_repeat: true)
      return new_id
    }

    // Comparing the bytes means that no report is lost even if two have the same digest.
    if saved.bytes == arrival.message {
      @count_repeat(id, arrival.envelope)
      return id
    }
  }

  @add_report(new_id, now, arrival, is_repeat: false)
  new_id
}

fn State.count_repeat(edit self, id: Str, envelope: Envelope) {
  var report = @reports.get(id) else panic("a message is removed with its report")
  report.deliveries += 1
  report.mailboxes = mailboxes_reached(report.mailboxes + envelope.recipients)
  @reports.put(id, report)
}

fn State.add_report(edit self, id: Str, now: Moment, arrival: Arrival, is_repeat: Bool) {
  var problem: Unreadable? = none, suspended = 0
  match arrival.reading {
    :entries(entries) => if not is_repeat { suspended = @apply_entries(id, now, entries) }
    :unreadable(reason) => problem = reason
  }

  @reports.insert(id, Report {
    received: now,
    sender: arrival.envelope.sender,
    mailboxes: mailboxes_reached(arrival.envelope.recipients),
    deliveries: 1,
    problem,
    suspended,
  })

  @messages.insert(id, Message { bytes: arrival.message })
  if is_repeat or not @report_ids.has(arrival.digest) { @report_ids.put(arrival.digest, id) }
}

// Makes an event of each entry, and returns how many subscribers it suspended.
fn State.apply_entries(edit self, report_id: Str, now: Moment, entries: [Entry]) -> Int {
  claim every address: Address {
    @is_suspended(address)
      == ((old self).is_suspended(address)
        or (@is_listed(address) and any entry in entries { is_cause(entry, address) }))
  }

  claim @has_events_for(old self, entries, report_id, now)

  var count = 0
  for entry in entries {
    outcome = @outcome_of(entry)
    @history.add(Event.of_entry(entry, outcome, report_id, now))
    if outcome is :suspended and entry.final_recipient is some(address) {
      @suspensions.insert(address, Suspension { since: now, report_id, reason: Reason.of(entry) })
      count += 1
    }
  }

  count
}

// Someone who's already suspended keeps their first reason.
fn State.outcome_of(self, entry: Entry) -> Outcome {
  if not entry.is_permanent_failure() { return :not_permanent }
  address = entry.final_recipient else return :no_address
  if entry.is_forwarded() { return :forwarded }
  if not @subscribers.has(address) { return :not_listed }
  if @suspensions.has(address) { :already_suspended } else { :suspended }
}

// ## Clearing out reports

// Staff have to be able to see why someone is suspended, so a report stays while that names it.
fn State.is_evidence(self, id: Str) -> Bool {
  claim result == @has_suspension_from(id)

  @suspensions.count_by(it => it.report, id) > 0
}

spec fn State.has_suspension_from(self, id: Str) -> Bool {
  any address: Address {
    @suspensions.row(address) is some(suspension) and suspension.report_id == id
  }
}

spec fn State.is_due(self, id: Str, cutoff: Moment) -> Bool {
  @reports.row(id) is some(report) and report.received < cutoff and not @has_suspension_from(id)
}

spec fn State.has_kept(self, before: State, id: Str) -> Bool {
  @reports.row(id) == before.reports.row(id) and @messages.row(id) == before.messages.row(id)
}

// `done` is how many of the ids were dealt with, from the first.
pub data Progress { done: Size, removed: Size }

// Removes those of these reports that were received before the cutoff. A change holds each message
// that it removes in memory, so this stops once they add up to more than `max_bytes`.
pub fn State.remove_reports(edit self, ids: [Text], cutoff: Moment, max_bytes: Size) -> Progress {
  // It always gets somewhere, and removes exactly the reports that are due among those it reached.
  claim min(1, ids.size) <= result.done <= ids.size
  claim every id: Text {
    if ids[..result.done].has(id) and (old self).is_due(id, cutoff) {
      @reports.row(id) is none and @messages.row(id) is none
    } else {
      @has_kept(old self, id)
    }
  }

  claim result.removed == (old @reports).count_in(:all) - @reports.count_in(:all)

  // Staff never lose a report from the cutoff on, or the evidence for a suspension.
  claim every id: Text {
    if (old @reports).row(id) is some(report) and report.received >= cutoff {
      @has_kept(old self, id)
    }
  }

  claim every address: Address {
    if @suspensions.row(address) is some(suspension) { @has_kept(old self, suspension.report_id) }
  }

  // The list, the suspensions, the history and the digests are as they were.
  claim identical(self, State { ..old self, reports: @reports, messages: @messages })

  var removed = 0, bytes = 0
  for i, id in ids {
    report = @reports.get(id) else continue
    if report.received >= cutoff or @is_evidence(id) { continue }
    bytes += @messages.read(id, message => message.bytes.size) else panic("a report has a message")
    @reports.remove(id)
    @messages.remove(id)
    removed += 1
    if bytes > max_bytes { return Progress { done: i + 1, removed } }
  }

  Progress { done: ids.size, removed }
}

// ## Suspensions from before there was a history

// Those that still need an event, in the order that they get one. Their events come before all
// others, so the history's size says how many are done. After that every suspension has its own
// event, so there are never fewer events than suspensions.
pub fn State.unrecorded_suspensions(self) -> List<Address> {
  if @history.size >= @suspensions.size() { return [] }
  var order = @suspensions.all().map(row => (row.value().since, row.key()))
  order.sort()
  order[@history.size..].map(((_, address)) => address)
}

pub fn State.record_suspensions(edit self, addresses: [Address]) {
  // Each gets one event, after which the history explains it, and nothing else changes.
  claim @history.size == old @history.size + addresses.size
  claim every address: Address {
    if addresses.has(address) or (old self).explains(address) { @explains(address) }
  }

  claim identical(self, State { ..old self, history: @history })

  for address in addresses {
    Suspension { since, report_id, reason } =
      @suspensions.get(address) else panic("nothing is lifted until all are recorded")
    @history.add(Event {
      at: since,
      outcome: :suspended,
      address,
      original: reason.original,
      action: reason.action,
      status: reason.status,
      diagnostic: reason.diagnostic,
      report_id,
    })
  }
}
