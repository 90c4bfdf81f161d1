// These tests break each rule on purpose, which the server never does.
import ../samples { ann_failed }

// Returns whether the rules allow this edit, starting from a State that has the message as r1.
fn is_allowed(message: Str = "hello", user: Str = "pat", make_edit: fn(edit State)) -> Bool {
  var before = state_with_list()
  _ = before.receive("r1", Moment.epoch(), Arrival(envelope, message))
  var after = copy before, tx = saved_state.fake_tx(user, Moment.epoch())
  make_edit(edit after)
  saved_state.run_rules(before, after, edit tx)
  tx.broken_rule is none
}

fn may_suspend(address: Address, reason: Reason, report_id: Str = "r1") -> Bool {
  is_allowed(state => state.suspensions.put(address, Suspension {
    since: Moment.epoch(),
    report_id,
    reason,
  }))
}

test "a suspension needs a subscriber's own permanent failure, and a saved report" {
  failure = Reason { recipient: ann, action: :failed, status: "5.1.1", diagnostic: none }
  expect may_suspend(ann, failure)
  expect not may_suspend(bo, failure)
  expect not may_suspend(stranger, Reason { ..failure, recipient: stranger })
  expect not may_suspend(ann, Reason { ..failure, original: bo })
  expect not may_suspend(ann, Reason { ..failure, action: :delayed })
  expect not may_suspend(ann, Reason { ..failure, status: "4.5.5" })
  expect not may_suspend(ann, failure, "r2")
}

test "a suspension can be lifted, but its reason can't be replaced" {
  later = Reason { recipient: ann, action: :failed, status: "5.2.1", diagnostic: none }
  suspension = Suspension { since: Moment.epoch(), report_id: "r1", reason: later }
  expect not is_allowed(ann_failed, state => state.suspensions.put(ann, suspension))
  expect is_allowed(ann_failed, state => state.suspensions.remove(ann))
}

test "only staff can change the list or lift a suspension" {
  user = each("pat", "")
  is_staff = user == "pat"
  expect is_allowed(ann_failed, user, state => state.suspensions.remove(ann)) == is_staff
  expect is_allowed(ann_failed, user, state => state.subscribers.remove(bo)) == is_staff
  expect is_allowed(ann_failed, user, state => state.subscribers.put(stranger, Subscriber {}))
    == is_staff
}

test "nobody can empty the list" {
  expect not is_allowed(state => for address in [ann, bo] { state.subscribers.remove(address) })
}

test "an event can't be removed or rewritten" {
  expect not is_allowed(ann_failed, state => state.history = History())
  expect not is_allowed(ann_failed, state => {
    first = state.history.events.get(0) else panic("the report made an event")
    state.history = History()
    state.history.add(Event { ..first, outcome: :not_listed })
  })
}

fn remove_r1(edit state: State) {
  state.reports.remove("r1")
  state.messages.remove("r1")
}

test "only staff can remove a report, and not while a suspension names it" {
  expect is_allowed("hello", "pat", remove_r1)
  expect not is_allowed("hello", "", remove_r1)
  expect not is_allowed(ann_failed, "pat", remove_r1)
}

test "a report can't be partly removed, or rewritten" {
  expect not is_allowed(state => state.reports.remove("r1"))
  expect not is_allowed(state => state.messages.remove("r1"))
  expect not is_allowed(state => state.messages.put("r1", Message { bytes: [] }))
  expect not is_allowed(state => state.report_ids.remove(sha256.sha256("hello")))
  expect not is_allowed(state => state.report_ids.put(sha256.sha256("hello"), "r2"))
}
