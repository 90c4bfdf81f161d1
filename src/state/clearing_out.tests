import ../samples { ann_failed }

const much_later = Moment.from_seconds(1_000)

test "just the reports from before the cutoff are removed, in whatever order their times came" (
  seconds: [u8],
  cutoff: u8,
) {
  var state = State {}, ids = List<Text>()
  for i, second in seconds {
    ids.push(state.receive("r{i}", Moment.from_seconds(second), Arrival(envelope, "{i}")))
  }

  expect state.remove_reports(ids, Moment.from_seconds(cutoff), max_bytes: 1 << 20)
    == Progress { done: ids.size, removed: seconds.count(second => second < cutoff) }
  for i, id in ids {
    expect state.reports.has(id) == (seconds[i] >= cutoff)
    expect state.messages.has(id) == (seconds[i] >= cutoff)
  }
}

test "a removal stops once it has too many bytes, and skips what's already gone" {
  var state = State {}
  ids: List<Text> = ["r1", "r2", "r3"]
  for id in ids { _ = state.receive(id, Moment.epoch(), Arrival(envelope, id)) }
  expect state.remove_reports(ids, much_later, max_bytes: 3) == Progress { done: 2, removed: 2 }
  expect state.reports.all().keys() == ["r3"]
  expect state.remove_reports(ids, much_later, max_bytes: 0) == Progress { done: 3, removed: 1 }
}

test "a report stays until the last suspension that names it is lifted" {
  message = samples.report([ann, bo].map(whom => samples.entry(Text(whom), "failed", "5.1.1")))
  var state = state_with_list()
  _ = state.receive("r1", Moment.epoch(), Arrival(envelope, message))
  for (address, removed) in [(ann, 0), (bo, 1)] {
    expect state.lift_suspension(address, Moment.epoch(), "pat", none)
    expect state.remove_reports(["r1"], much_later, max_bytes: 0).removed == removed
  }
}

test "a removed report that's sent again is saved, but doesn't undo a lift or repeat its events" {
  var state = state_with_list()
  _ = state.receive("r1", Moment.epoch(), Arrival(envelope, ann_failed))
  expect state.lift_suspension(ann, Moment.epoch(), "pat", none)
  for (id, next_id) in [("r1", "r2"), ("r2", "r3")] {
    expect state.remove_reports([id], much_later, max_bytes: 0).removed == 1
    expect state.receive(next_id, Moment.epoch(), Arrival(envelope, ann_failed)) == next_id
    expect state.receive("r4", Moment.epoch(), Arrival(envelope, ann_failed)) == next_id
    expect state.messages.get(next_id) is some(saved) and saved.bytes == ann_failed
    expect state.mailing_list() == [ann, bo] and state.history.size == 2
  }
}
