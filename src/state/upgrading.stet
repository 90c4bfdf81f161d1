// Gives an event to each suspension that was saved before there was a history.
part of state

// Those that still need an event, in the order that they get one. Their events come before all
// others, so the history's size says how many are done. After that every suspension has its own
// event, so there are never fewer events than suspensions.
pub fn State.unrecorded_suspensions(self) -> List<Address> {
  if @history.size >= @suspensions.size() { return [] }
  var order = @suspensions.all().map(row => (row.value().since, row.key()))
  order.sort()
  order[@history.size..].map(((_, address)) => address)
}

pub fn State.record_suspensions(edit self, addresses: [Address]) {
  // Each gets one event, after which the history explains it, and nothing else changes.
  claim @history.size == old @history.size + addresses.size
  claim every address: Address {
    if addresses.has(address) or (old self).explains(address) { @explains(address) }
  }

  claim identical(self, State { ..old self, history: @history })

  for address in addresses {
    Suspension { since, report_id, reason } =
      @suspensions.get(address) else panic("nothing is lifted until all are recorded")
    @history.add(Event {
      at: since,
      outcome: :suspended,
      address,
      original: reason.original,
      action: reason.action,
      status: reason.status,
      diagnostic: reason.diagnostic,
      report_id,
    })
  }
}
