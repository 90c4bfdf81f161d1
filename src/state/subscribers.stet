// The list, who is mailed, and lifting a suspension.
part of state

spec fn State.is_listed(self, address: Address) -> Bool { @subscribers.row(address) is not none }

spec fn State.is_suspended(self, address: Address) -> Bool { @suspensions.row(address) is not none }

// The addresses that the next reminders may go to.
pub fn State.mailing_list(self) -> List<Address> {
  claim every address: Address {
    result.has(address) == (@is_listed(address) and not @is_suspended(address))
  }

  @subscribers.all().keys().filter(address => not @suspensions.has(address))
}

// Only the rows that differ are written, so supplying much the same list again is cheap.
pub fn State.replace_subscribers(edit self, list: Set<Address>) {
  claim every address: Address { @is_listed(address) == list.has(address) }
  claim identical(self, State { ..old self, subscribers: @subscribers })

  for address in @subscribers.all().keys() {
    if not list.has(address) { @subscribers.remove(address) }
  }

  for address in list {
    if not @subscribers.has(address) { @subscribers.insert(address, Subscriber {}) }
  }
}

// Returns false if the address wasn't suspended.
pub fn State.lift_suspension(
  edit self,
  address: Address,
  now: Moment,
  by: Str,
  note: Text?,
) -> Bool {
  claim result == (old self).is_suspended(address) and not @is_suspended(address)

  // Everyone else's suspension, the list and the reports are as they were.
  claim every other: Address {
    if other != address { @suspensions.row(other) == (old @suspensions).row(other) }
  }

  claim identical(self, State { ..old self, suspensions: @suspensions, history: @history })

  // A lift makes one event, about the suspension that it ended, and a refused one makes none.
  claim if (old @suspensions).row(address) is some(suspension) {
    @history.size == old @history.size + 1
      and @history.events.row(old @history.size) is some(event)
      and event.outcome is :lifted
      and event.at == now
      and event.address == address
      and event.by == by
      and event.note == note
      and event.original is none
      and event.action is none
      and gives_reason(event, suspension)
  } else {
    identical(@history, old @history)
  }

  ended = @suspensions.get(address) else return false
  @suspensions.remove(address)
  @history.add(Event {
    at: now,
    outcome: :lifted,
    address,
    original: none,
    action: none,
    status: ended.reason.status,
    diagnostic: ended.reason.diagnostic,
    report_id: ended.report_id,
    by,
    note,
  })

  true
}
