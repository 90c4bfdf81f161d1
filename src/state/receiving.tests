import ../drawn_reports { Class, Person }
import ../samples { ann_failed }

test "from a message's bytes, just the subscribers with a permanent failure are suspended" (
  outcomes: [(Person, Action, Class)],
) {
  message = samples.report(outcomes.map(((person, action, class)) => {
    status = match class {
      :success => "2.5.5"
      :temporary => "4.5.5"
      :permanent => "5.4.2"
    }

    samples.entry(person.address, action.name, status)
  }))

  var state = state_with_list()
  _ = state.receive("r1", Moment.epoch(), Arrival(envelope, message))
  expect state.suspensions.has(ann) == outcomes.has((:ann, :failed, :permanent))
  expect state.suspensions.has(bo) == outcomes.has((:bo, :failed, :permanent))
  expect not state.suspensions.has(stranger)
}

// Each failure has its original recipient, if that's given, and its final one.
test "a subscriber's reason is the first failure of mail that wasn't meant for someone else" (
  failures: [(Person?, Person)],
) {
  var entries = List<Text>()
  for i, (original, final) in failures {
    original_field = original.map(person => samples.original_recipient("rfc822; {person.address}"))
    fields = samples.entry(final.address, "failed", "5.1.1")
    entries.push("{original_field else ""}{fields}Diagnostic-Code: {i}\r\n")
  }

  var state = state_with_list()
  _ = state.receive("r1", Moment.epoch(), Arrival(envelope, samples.report(entries)))
  for (person, address) in [(Person.ann, ann), (Person.bo, bo)] {
    own = failures.find_where(((original, final)) => {
      final == person and (original is none or original == person)
    })

    expect state.suspensions.has(address) == (own is not none)
    if state.suspensions.get(address) is some(suspension) {
      expect suspension.reason.diagnostic == own.map(i => "{i}")
    }
  }
}

// Nobody knows two messages with the same SHA-256, so this files one under the other's digest.
test "a message is saved even if a different one has its digest" {
  var state = state_with_list()
  _ = state.receive("r1", Moment.epoch(), Arrival(envelope, "hello"))
  state.report_ids.put(sha256.sha256(ann_failed), "r1")
  expect state.receive("r2", Moment.epoch(), Arrival(envelope, ann_failed)) == "r2"
  expect state.messages.get("r2") is some(saved) and saved.bytes == ann_failed
  expect state.suspensions.has(ann)
  expect state.receive("r3", Moment.epoch(), Arrival(envelope, "hello")) == "r1"
}

// Files a message as r1 without reading it, as a version that read it differently would have.
fn state_with_old_report(message: Str, problem: Unreadable?, suspended: Int) -> State {
  var state = state_with_list()
  state.reports.put("r1", Report {
    received: Moment.epoch(),
    sender: "",
    mailboxes: envelope.recipients,
    deliveries: 1,
    problem,
    suspended,
  })

  state.messages.put("r1", Message { bytes: message.bytes })
  state.report_ids.put(sha256.sha256(message), "r1")
  state
}

test "a report that was saved as unreadable suspends nobody when it's sent again" {
  message = samples.without_report_type(ann_failed)
  var state = state_with_old_report(message, :not_a_report, suspended: 0)
  expect state.receive("r2", Moment.epoch(), Arrival(envelope, message)) == "r1"
  expect state.reports.get("r1") is some(report) and report.problem == :not_a_report
  expect state.mailing_list() == [ann, bo]
}

test "a suspension that a forwarded entry once caused stays when its report is sent again" {
  message = ann_failed.replace("Action:", samples.original_recipient("rfc822; {bo}") + "Action:")
  reason = Reason { recipient: ann, action: :failed, status: "5.1.1", diagnostic: none }
  suspension = Suspension { since: Moment.epoch(), report_id: "r1", reason }
  var state = state_with_old_report(message, none, suspended: 1)
  state.suspensions.put(ann, suspension)
  expect state.receive("r2", Moment.epoch(), Arrival(envelope, message)) == "r1"
  expect state.suspensions.get(ann) == suspension
}
