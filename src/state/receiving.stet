// Saves a message that has arrived, with the suspensions and events that come of it.
part of state

// A message and what was worked out from it, before the change that other writers have to wait for.
pub type Arrival {
  envelope: Envelope,
  pub readonly message: [u8],
  digest: Digest,
  reading: Reading,
}
  claim bounce.read_report(@message) returns _ and @reading == bounce.read_report(@message)
  claim @digest == sha256.sha256(@message)

pub fn Arrival.new(envelope: Envelope, message: [u8]) -> Arrival {
  Arrival {
    envelope,
    message,
    digest: sha256.sha256(message),
    reading: bounce.read_report(message),
  }
}

// A client that misses a reply sends its message again, and that mustn't undo a lifted suspension.
// So a message is known by its digest, even once its report is removed.
type ArrivalKind =
  | new
  | still_saved(report_id: Text)
  | removed
  | same_digest  // A different message is saved under its digest.

fn State.kind_of(self, arrival: Arrival) -> ArrivalKind {
  id = @report_ids.get(arrival.digest) else return :new
  saved = @messages.get(id) else return :removed
  if saved.bytes == arrival.message { :still_saved(id) } else { :same_digest }
}

// Saves a message, and returns its report's id.
pub fn State.receive(edit self, new_id: Str, now: Moment, arrival: Arrival) -> Text {
  // New or not, the id names a saved report with just these bytes.
  claim @has_saved(result, arrival.message)

  // A repeat of a saved message gets the id that it had before, and any other is known next time.
  spec earlier_id = (old @report_ids).row(arrival.digest)
  spec is_saved = earlier_id is some(id) and (old self).has_message(id, arrival.message)
  spec was_removed = earlier_id is some(id) and (old @messages).row(id) is none
  spec is_new = not is_saved and not was_removed
  claim if is_saved { earlier_id == result } else { result == new_id }
  claim if earlier_id is none or was_removed { @report_ids.row(arrival.digest) == result }

  // A new message suspends exactly the subscribers that it should.
  claim every address: Address {
    @is_suspended(address)
      == ((old self).is_suspended(address)
        or (is_new and @is_listed(address) and has_failed_for_good(arrival.reading, address)))
  }

  // Nobody's mail is cut off while all that's said about them is good news or temporary trouble.
  claim every address: Address {
    if says_nothing_final(arrival.reading, address) {
      @suspensions.row(address) == (old @suspensions).row(address)
    }
  }

  // No report changes the list, lifts a suspension or replaces its reason.
  claim identical(@subscribers, old @subscribers)
  claim every address: Address {
    if (old self).is_suspended(address) {
      @suspensions.row(address) == (old @suspensions).row(address)
    }
  }

  // A new suspension names this report, and its reason is that subscriber's own entry in it.
  claim every address: Address {
    if not (old self).is_suspended(address) and @suspensions.row(address) is some(suspension) {
      suspension.report_id == result
        and suspension.since == now
        and is_true_reason(suspension.reason, address, arrival.message)
    }
  }

  // Only a new, readable report makes events.
  claim if is_new and arrival.reading is :entries(entries) {
    @has_events_for(old self, entries, result, now)
  } else {
    identical(@history, old @history)
  }

  match @kind_of(arrival) {
    :new => {
      suspended = @apply_reading(new_id, now, arrival.reading)
      @add_report(new_id, now, arrival, suspended)
      @report_ids.put(arrival.digest, new_id)
    }
    :still_saved(id) => {
      @count_delivery(id, arrival.envelope)
      return id
    }
    :removed => {
      // Its entries had their effect the first time.
      @add_report(new_id, now, arrival, suspended: 0)
      @report_ids.put(arrival.digest, new_id)
    }
    :same_digest => {
      // This counts as new, so that no report is lost, but the digest stays with the other.
      suspended = @apply_reading(new_id, now, arrival.reading)
      @add_report(new_id, now, arrival, suspended)
    }
  }

  new_id
}

fn State.count_delivery(edit self, id: Str, envelope: Envelope) {
  var report = @reports.get(id) else panic("a message is removed with its report")
  report.deliveries += 1
  report.mailboxes = mailboxes_reached(report.mailboxes + envelope.recipients)
  @reports.put(id, report)
}

fn State.add_report(edit self, id: Str, now: Moment, arrival: Arrival, suspended: Int) {
  @reports.insert(id, Report {
    received: now,
    sender: arrival.envelope.sender,
    mailboxes: mailboxes_reached(arrival.envelope.recipients),
    deliveries: 1,
    problem: if arrival.reading is :unreadable(problem) { problem } else { none },
    suspended,
  })

  @messages.insert(id, Message { bytes: arrival.message })
}

// Returns how many subscribers the report suspended.
fn State.apply_reading(edit self, report_id: Str, now: Moment, reading: Reading) -> Int {
  match reading {
    :entries(entries) => @apply_entries(report_id, now, entries)
    :unreadable(_) => 0
  }
}

// Makes an event of each entry, and returns how many subscribers it suspended.
fn State.apply_entries(edit self, report_id: Str, now: Moment, entries: [Entry]) -> Int {
  claim every address: Address {
    @is_suspended(address)
      == ((old self).is_suspended(address)
        or (@is_listed(address) and any entry in entries { is_cause(entry, address) }))
  }

  claim @has_events_for(old self, entries, report_id, now)

  var count = 0
  for entry in entries {
    outcome = @outcome_of(entry)
    @history.add(Event.of_entry(entry, outcome, report_id, now))
    if outcome is :suspended and entry.final_recipient is some(address) {
      @suspensions.insert(address, Suspension { since: now, report_id, reason: Reason.of(entry) })
      count += 1
    }
  }

  count
}

// Someone who's already suspended keeps their first reason.
fn State.outcome_of(self, entry: Entry) -> Outcome {
  if not entry.is_permanent_failure() { return :not_permanent }
  address = entry.final_recipient else return :no_address
  if entry.is_forwarded() { return :forwarded }
  if not @subscribers.has(address) { return :not_listed }
  if @suspensions.has(address) { :already_suspended } else { :suspended }
}

// ## Terms for the claims

spec fn State.has_message(self, id: Str, bytes: [u8]) -> Bool {
  @messages.row(id) is some(saved) and saved.bytes == bytes
}

pub spec fn State.has_saved(self, id: Str, bytes: [u8]) -> Bool {
  @reports.row(id) is not none and @has_message(id, bytes)
}

spec fn has_failed_for_good(reading: Reading, address: Address) -> Bool {
  reading is :entries(entries) and any entry in entries { is_cause(entry, address) }
}

spec fn is_cause(entry: Entry, address: Address) -> Bool {
  entry.owner() == address and entry.action is :failed and entry.status.starts_with("5")
}

spec fn says_nothing_final(reading: Reading, address: Address) -> Bool {
  :entries(entries) = reading else return true
  every entry in entries {
    entry.owner() != address or entry.action is not :failed or entry.status.starts_with("4")
  }
}

// What should come of an entry, given the State before its report and the entries before it.
spec fn State.due_outcome(self, earlier: [Entry], entry: Entry) -> Outcome {
  if entry.action is not :failed or not entry.status.starts_with("5") { return :not_permanent }
  address = entry.final_recipient else return :no_address
  if entry.original_recipient is :other(_) | :illegible { return :forwarded }
  if not @is_listed(address) { return :not_listed }
  if @is_suspended(address) or any other in earlier { is_cause(other, address) } {
    :already_suspended
  } else {
    :suspended
  }
}

spec fn shows_entry(event: Event, entry: Entry, report_id: Str, at: Moment) -> Bool {
  event.at == at
    and event.address == entry.final_recipient
    and event.original == entry.original_recipient.other_address()
    and event.action == entry.action
    and event.status == entry.status
    and event.diagnostic == entry.diagnostic
    and event.report_id == report_id
    and event.by is none
    and event.note is none
}

// Since `before`, the history has gained just one event for each entry, in order.
spec fn State.has_events_for(
  self,
  before: State,
  entries: [Entry],
  report_id: Str,
  at: Moment,
) -> Bool {
  @history.size == before.history.size + entries.size and every i in 0..entries.size {
    @history.events.row(before.history.size + i) is some(event)
      and shows_entry(event, entries[i], report_id, at)
      and event.outcome == before.due_outcome(entries[..i], entries[i])
  }
}
