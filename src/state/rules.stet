// The rules that every change to the State has to follow.
part of state

pub State is saved_state.Stored {
  // This runs after every change, and nothing is saved if a rule is broken.
  fn rules(before: State, after: State, edit tx: saved_state.Tx) {
    kept_cause = tx.keeps_rule(
      "only a subscriber's own permanent failure suspends them",
      has_causes(before, after),
    )
    proved require kept_cause

    kept_reason = tx.keeps_rule("a suspension keeps its first reason", keeps_reasons(before, after))
    proved require kept_reason

    kept_report = tx.keeps_rule("a suspension is saved with its report", has_reports(before, after))
    proved require kept_report

    kept_whole = tx.keeps_rule(
      "a message never changes, and is removed with its report",
      keeps_reports_whole(before, after),
    )
    proved require kept_whole

    kept_evidence =
      tx.keeps_rule("a report stays while a suspension names it", keeps_evidence(before, after))
    proved require kept_evidence

    kept_digests =
      tx.keeps_rule("a saved message is always known by its digest", keeps_digests(before, after))
    proved require kept_digests

    kept_events = tx.keeps_rule("an event is never changed or removed", keeps_events(before, after))
    proved require kept_events

    kept_list = tx.keeps_rule("the list is never emptied", keeps_a_list(before, after))
    proved require kept_list

    // Only a staff token gives a change a user. A proof can't see that, so these are only guarded.
    is_staff = tx.user_id != ""
    tx.guard_rule(
      "only staff change the list or lift a suspension",
      is_staff or keeps_list_and_suspensions(before, after),
    )
    tx.guard_rule("only staff remove a report", is_staff or keeps_reports(before, after))

    // These aren't checked as the server runs, since that would mean reading each report again, or
    // the whole history.
    if not tx.skips_proof {
      proved require if before.has_true_reasons() { after.has_true_reasons() }
      proved require if before.history.has_no_gaps() { after.history.has_no_gaps() }
      proved require every address: Address {
        if before.explains(address) { after.explains(address) }
      }
    }
  }
}

// ## Rules that are checked on every change

fn has_causes(before: State, after: State) -> Bool {
  after.suspensions.all_changes(before.suspensions, (address, _, new_row) => {
    Suspension { reason, .. } = new_row else return true
    before.subscribers.has(address)
      and reason.recipient == address
      and reason.original is none
      and reason.action is :failed
      and reason.status.starts_with("5")
  })
}

fn keeps_reasons(before: State, after: State) -> Bool {
  after.suspensions.all_changes(
    before.suspensions,
    (_, old_row, new_row) => old_row is none or new_row is none,
  )
}

fn has_reports(before: State, after: State) -> Bool {
  after.suspensions.all_new_values(
    before.suspensions,
    suspension => suspension.report_id,
    id => after.reports.has(id) and after.messages.has(id),
  )
}

fn keeps_reports_whole(before: State, after: State) -> Bool {
  after.messages.all_changes(before.messages, (id, old_row, new_row) => {
    old_row is none or (new_row is none and not after.reports.has(id))
  })
    and after.reports.all_changes(before.reports, (id, _, new_row) => {
      new_row is not none or not after.messages.has(id)
    })
}

fn keeps_evidence(before: State, after: State) -> Bool {
  after.reports.all_changes(
    before.reports,
    (id, _, new_row) => new_row is not none or not after.is_evidence(id),
  )
}

// A digest outlasts its report, and only then may it be given to another.
fn keeps_digests(before: State, after: State) -> Bool {
  after.report_ids.all_changes(before.report_ids, (_, old_id, new_id) => {
    id = old_id else return true
    new_id is not none and not before.messages.has(id)
  })
}

fn keeps_events(before: State, after: State) -> Bool {
  after.history.events.all_old_rows(before.history.events, _ => false)
}

fn keeps_a_list(before: State, after: State) -> Bool {
  after.subscribers.size() > 0 or before.subscribers.size() == 0
}

fn keeps_list_and_suspensions(before: State, after: State) -> Bool {
  after.subscribers.all_changes(before.subscribers, (_, _, _) => false)
    and after.suspensions.all_old_rows(before.suspensions, _ => false)
}

fn keeps_reports(before: State, after: State) -> Bool {
  after.reports.all_changes(before.reports, (_, _, new_row) => new_row is not none)
}

// ## Rules that are only proved

// Each suspension's reason can be read from the saved bytes of the report that it names.
spec fn State.has_true_reasons(self) -> Bool {
  every address: Address {
    if @suspensions.row(address) is some(suspension) {
      @messages.row(suspension.report_id) is some(message)
        and is_true_reason(suspension.reason, address, message.bytes)
    }
  }
}

// The message has a permanent failure that's this address's own, and the reason is what that says.
spec fn is_true_reason(reason: Reason, address: Address, message: [u8]) -> Bool {
  bounce.read_report(message) returns _
    and bounce.read_report(message) is :entries(entries)
    and any entry in entries { is_cause(entry, address) and quotes(reason, entry) }
}

spec fn quotes(reason: Reason, entry: Entry) -> Bool {
  reason.recipient == entry.final_recipient
    and reason.original is none
    and reason.action == entry.action
    and reason.status == entry.status
    and reason.diagnostic == entry.diagnostic
}

pub proof fn new_state_has_true_reasons() { claim State {}.has_true_reasons() }

// An address is suspended exactly when the last event that decided that suspended it, and that
// event gives the suspension's time, reason and report.
spec fn State.explains(self, address: Address) -> Bool {
  last = @history.last_decision(address)
  suspension = @suspensions.row(address) else return last?.outcome != Outcome.suspended
  last is some(event)
    and event.outcome is :suspended
    and event.at == suspension.since
    and gives_reason(event, suspension)
}

spec fn gives_reason(event: Event, suspension: Suspension) -> Bool {
  event.status == suspension.reason.status
    and event.diagnostic == suspension.reason.diagnostic
    and event.report_id == suspension.report_id
}

pub proof fn new_state_explains_everyone() {
  claim State {}.history.has_no_gaps() and every address: Address { State {}.explains(address) }
}
