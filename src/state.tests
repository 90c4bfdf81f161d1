import ./delivery_status { Action }
import ./drawn_reports { Class, Person }
import ./samples { ann_failed }

const ann = Address(samples.ann)
const bo = Address(samples.bo)
const stranger = Address(Person.stranger.address)
const envelope = Envelope { sender: "", recipients: ["one@mag.example"] }

fn state_with_list() -> State {
  var state = State {}
  state.replace_subscribers(Set.of([ann, bo]))
  state
}

test "from a message's bytes, just the subscribers with a permanent failure are suspended" (
  outcomes: [(Person, Action, Class)],
) {
  message = samples.report(outcomes.map(((person, action, class)) => {
    status = match class {
      :success => "2.5.5"
      :temporary => "4.5.5"
      :permanent => "5.4.2"
    }

    samples.entry(person.address, action.name, status)
  }))

  var state = state_with_list()
  _ = state.receive("r1", Moment.epoch(), Arrival(envelope, message))
  expect state.suspensions.has(ann) == outcomes.has((:ann, :failed, :permanent))
  expect state.suspensions.has(bo) == outcomes.has((:bo, :failed, :permanent))
  expect not state.suspensions.has(stranger)
}

// Each failure has its original recipient, if that's given, and its final one.
test "a subscriber's reason is the first failure of mail that wasn't meant for someone else" (
  failures: [(Person?, Person)],
) {
  var entries = List<Text>()
  for i, (original, final) in failures {
    original_field = original.map(person => samples.original_recipient("rfc822; {person.address}"))
    fields = samples.entry(final.address, "failed", "5.1.1")
    entries.push("{original_field else ""}{fields}Diagnostic-Code: {i}\r\n")
  }

  var state = state_with_list()
  _ = state.receive("r1", Moment.epoch(), Arrival(envelope, samples.report(entries)))
  for (person, address) in [(Person.ann, ann), (Person.bo, bo)] {
    own = failures.find_where(((original, final)) => {
      final == person and (original is none or original == person)
    })

    expect state.suspensions.has(address) == (own is not none)
    if state.suspensions.get(address) is some(suspension) {
      expect suspension.reason.diagnostic == own.map(i => "{i}")
    }
  }
}

// Nobody knows two messages with the same SHA-256, so this files one under the other's digest.
test "a message is saved even if a different one has its digest" {
  var state = state_with_list()
  _ = state.receive("r1", Moment.epoch(), Arrival(envelope, "hello"))
  state.report_ids.put(sha256.sha256(ann_failed), "r1")
  expect state.receive("r2", Moment.epoch(), Arrival(envelope, ann_failed)) == "r2"
  expect state.messages.get("r2") is some(saved) and saved.bytes == ann_failed
  expect state.suspensions.has(ann)
  expect state.receive("r3", Moment.epoch(), Arrival(envelope, "hello")) == "r1"
}

// Files a message as r1 without reading it, as a version that read it differently would have.
fn state_with_old_report(message: Str, problem: Unreadable?, suspended: Int) -> State {
  var state = state_with_list()
  state.reports.put("r1", Report {
    received: Moment.epoch(),
    sender: "",
    mailboxes: envelope.recipients,
    deliveries: 1,
    problem,
    suspended,
  })

  state.messages.put("r1", Message { bytes: message.bytes })
  state.report_ids.put(sha256.sha256(message), "r1")
  state
}

test "a report that was saved as unreadable suspends nobody when it's sent again" {
  message = samples.without_report_type(ann_failed)
  var state = state_with_old_report(message, :not_a_report, suspended: 0)
  expect state.receive("r2", Moment.epoch(), Arrival(envelope, message)) == "r1"
  expect state.reports.get("r1") is some(report) and report.problem == :not_a_report
  expect state.mailing_list() == [ann, bo]
}

test "a suspension that a forwarded entry once caused stays when its report is sent again" {
  message = ann_failed.replace("Action:", samples.original_recipient("rfc822; {bo}") + "Action:")
  reason = Reason { recipient: ann, action: :failed, status: "5.1.1", diagnostic: none }
  suspension = Suspension { since: Moment.epoch(), report_id: "r1", reason }
  var state = state_with_old_report(message, none, suspended: 1)
  state.suspensions.put(ann, suspension)
  expect state.receive("r2", Moment.epoch(), Arrival(envelope, message)) == "r1"
  expect state.suspensions.get(ann) == suspension
}

// ## Clearing out reports

const much_later = Moment.from_seconds(1_000)

test "just the reports from before the cutoff are removed, in whatever order their times came" (
  seconds: [u8],
  cutoff: u8,
) {
  var state = State {}, ids = List<Text>()
  for i, second in seconds {
    ids.push(state.receive("r{i}", Moment.from_seconds(second), Arrival(envelope, "{i}")))
  }

  expect state.remove_reports(ids, Moment.from_seconds(cutoff), max_bytes: 1 << 20)
    == Progress { done: ids.size, removed: seconds.count(second => second < cutoff) }
  for i, id in ids {
    expect state.reports.has(id) == (seconds[i] >= cutoff)
    expect state.messages.has(id) == (seconds[i] >= cutoff)
  }
}

test "a removal stops once it has too many bytes, and skips what's already gone" {
  var state = State {}
  ids: List<Text> = ["r1", "r2", "r3"]
  for id in ids { _ = state.receive(id, Moment.epoch(), Arrival(envelope, id)) }
  expect state.remove_reports(ids, much_later, max_bytes: 3) == Progress { done: 2, removed: 2 }
  expect state.reports.all().keys() == ["r3"]
  expect state.remove_reports(ids, much_later, max_bytes: 0) == Progress { done: 3, removed: 1 }
}

test "a report stays until the last suspension that names it is lifted" {
  message = samples.report([ann, bo].map(whom => samples.entry(Text(whom), "failed", "5.1.1")))
  var state = state_with_list()
  _ = state.receive("r1", Moment.epoch(), Arrival(envelope, message))
  for (address, removed) in [(ann, 0), (bo, 1)] {
    expect state.lift_suspension(address, Moment.epoch(), "pat", none)
    expect state.remove_reports(["r1"], much_later, max_bytes: 0).removed == removed
  }
}

test "a removed report that's sent again is saved, but doesn't undo a lift or repeat its events" {
  var state = state_with_list()
  _ = state.receive("r1", Moment.epoch(), Arrival(envelope, ann_failed))
  expect state.lift_suspension(ann, Moment.epoch(), "pat", none)
  for (id, next_id) in [("r1", "r2"), ("r2", "r3")] {
    expect state.remove_reports([id], much_later, max_bytes: 0).removed == 1
    expect state.receive(next_id, Moment.epoch(), Arrival(envelope, ann_failed)) == next_id
    expect state.receive("r4", Moment.epoch(), Arrival(envelope, ann_failed)) == next_id
    expect state.messages.get(next_id) is some(saved) and saved.bytes == ann_failed
    expect state.mailing_list() == [ann, bo] and state.history.size == 2
  }
}

// ## Suspensions from before there was a history

// Those in the map are suspended, at one of two times.
test "old suspensions get one event each, by time and then address, wherever that's interrupted" (
  is_later: Map<Person, Bool>,
) {
  var state = State {}, expected = List<(Moment, Address)>()
  for second in 0..2 {
    for (person, address) in [(Person.ann, ann), (Person.bo, bo), (Person.stranger, stranger)] {
      if is_later.get(person) != (second == 1) { continue }
      reason = Reason { recipient: address, action: :failed, status: "5.1.1", diagnostic: none }
      since = Moment.from_seconds(second)
      state.suspensions.put(address, Suspension { since, report_id: "r1", reason })
      expected.push((since, address))
    }
  }

  state.record_suspensions(state.unrecorded_suspensions().first_items(each(0..=3)))
  state.record_suspensions(state.unrecorded_suspensions())
  expect state.unrecorded_suspensions().is_empty()
  expect state.history.events.all().values().map(event => (event.at, event.address))
    == expected.map(((since, address)) => (since, some(address)))
}

// ## The rules
// These tests break each rule on purpose, which the server never does.

// Returns whether the rules allow this edit, starting from a State that has the message as r1.
fn is_allowed(message: Str = "hello", user: Str = "pat", make_edit: fn(edit State)) -> Bool {
  var before = state_with_list()
  _ = before.receive("r1", Moment.epoch(), Arrival(envelope, message))
  var after = copy before, tx = saved_state.fake_tx(user, Moment.epoch())
  make_edit(edit after)
  saved_state.run_rules(before, after, edit tx)
  tx.broken_rule is none
}

fn may_suspend(address: Address, reason: Reason, report_id: Str = "r1") -> Bool {
  is_allowed(state => state.suspensions.put(address, Suspension {
    since: Moment.epoch(),
    report_id,
    reason,
  }))
}

test "a suspension needs a subscriber's own permanent failure, and a saved report" {
  failure = Reason { recipient: ann, action: :failed, status: "5.1.1", diagnostic: none }
  expect may_suspend(ann, failure)
  expect not may_suspend(bo, failure)
  expect not may_suspend(stranger, Reason { ..failure, recipient: stranger })
  expect not may_suspend(ann, Reason { ..failure, original: bo })
  expect not may_suspend(ann, Reason { ..failure, action: :delayed })
  expect not may_suspend(ann, Reason { ..failure, status: "4.5.5" })
  expect not may_suspend(ann, failure, "r2")
}

test "a suspension can be lifted, but its reason can't be replaced" {
  later = Reason { recipient: ann, action: :failed, status: "5.2.1", diagnostic: none }
  suspension = Suspension { since: Moment.epoch(), report_id: "r1", reason: later }
  expect not is_allowed(ann_failed, state => state.suspensions.put(ann, suspension))
  expect is_allowed(ann_failed, state => state.suspensions.remove(ann))
}

test "only staff can change the list or lift a suspension" {
  user = each("pat", "")
  is_staff = user == "pat"
  expect is_allowed(ann_failed, user, state => state.suspensions.remove(ann)) == is_staff
  expect is_allowed(ann_failed, user, state => state.subscribers.remove(bo)) == is_staff
  expect is_allowed(ann_failed, user, state => state.subscribers.put(stranger, Subscriber {}))
    == is_staff
}

test "nobody can empty the list" {
  expect not is_allowed(state => for address in [ann, bo] { state.subscribers.remove(address) })
}

test "an event can't be removed or rewritten" {
  expect not is_allowed(ann_failed, state => state.history = History())
  expect not is_allowed(ann_failed, state => {
    first = state.history.events.get(0) else panic("the report made an event")
    state.history = History()
    state.history.add(Event { ..first, outcome: :not_listed })
  })
}

fn remove_r1(edit state: State) {
  state.reports.remove("r1")
  state.messages.remove("r1")
}

test "only staff can remove a report, and not while a suspension names it" {
  expect is_allowed("hello", "pat", remove_r1)
  expect not is_allowed("hello", "", remove_r1)
  expect not is_allowed(ann_failed, "pat", remove_r1)
}

test "a report can't be partly removed, or rewritten" {
  expect not is_allowed(state => state.reports.remove("r1"))
  expect not is_allowed(state => state.messages.remove("r1"))
  expect not is_allowed(state => state.messages.put("r1", Message { bytes: [] }))
  expect not is_allowed(state => state.report_ids.remove(sha256.sha256("hello")))
  expect not is_allowed(state => state.report_ids.put(sha256.sha256("hello"), "r2"))
}
