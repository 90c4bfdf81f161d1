import ../drawn_reports { Person }

// Those in the map are suspended, at one of two times.
test "old suspensions get one event each, by time and then address, wherever that's interrupted" (
  is_later: Map<Person, Bool>,
) {
  var state = State {}, expected = List<(Moment, Address)>()
  for second in 0..2 {
    for (person, address) in [(Person.ann, ann), (Person.bo, bo), (Person.stranger, stranger)] {
      if is_later.get(person) != (second == 1) { continue }
      reason = Reason { recipient: address, action: :failed, status: "5.1.1", diagnostic: none }
      since = Moment.from_seconds(second)
      state.suspensions.put(address, Suspension { since, report_id: "r1", reason })
      expected.push((since, address))
    }
  }

  state.record_suspensions(state.unrecorded_suspensions().first_items(each(0..=3)))
  state.record_suspensions(state.unrecorded_suspensions())
  expect state.unrecorded_suspensions().is_empty()
  expect state.history.events.all().values().map(event => (event.at, event.address))
    == expected.map(((since, address)) => (since, some(address)))
}
