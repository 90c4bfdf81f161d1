// Removes old reports.
part of state

// Staff have to be able to see why someone is suspended, so a report stays while that names it.
fn State.is_evidence(self, id: Str) -> Bool {
  claim result == @has_suspension_from(id)

  @suspensions.count_by(it => it.report, id) > 0
}

spec fn State.has_suspension_from(self, id: Str) -> Bool {
  any address: Address {
    @suspensions.row(address) is some(suspension) and suspension.report_id == id
  }
}

spec fn State.is_due(self, id: Str, cutoff: Moment) -> Bool {
  @reports.row(id) is some(report) and report.received < cutoff and not @has_suspension_from(id)
}

spec fn State.has_kept(self, before: State, id: Str) -> Bool {
  @reports.row(id) == before.reports.row(id) and @messages.row(id) == before.messages.row(id)
}

// `done` is how many of the ids were dealt with, from the first.
pub data Progress { done: Size, removed: Size }

// Removes those of these reports that were received before the cutoff. A change holds each message
// that it removes in memory, so this stops once they add up to more than `max_bytes`.
pub fn State.remove_reports(edit self, ids: [Text], cutoff: Moment, max_bytes: Size) -> Progress {
  // It always gets somewhere, and removes exactly the reports that are due among those it reached.
  claim min(1, ids.size) <= result.done <= ids.size
  claim every id: Text {
    if ids[..result.done].has(id) and (old self).is_due(id, cutoff) {
      @reports.row(id) is none and @messages.row(id) is none
    } else {
      @has_kept(old self, id)
    }
  }

  claim result.removed == (old @reports).count_in(:all) - @reports.count_in(:all)

  // Staff never lose a report from the cutoff on, or the evidence for a suspension.
  claim every id: Text {
    if (old @reports).row(id) is some(report) and report.received >= cutoff {
      @has_kept(old self, id)
    }
  }

  claim every address: Address {
    if @suspensions.row(address) is some(suspension) { @has_kept(old self, suspension.report_id) }
  }

  // The list, the suspensions, the history and the digests are as they were.
  claim identical(self, State { ..old self, reports: @reports, messages: @messages })

  var removed = 0, bytes = 0
  for i, id in ids {
    report = @reports.get(id) else continue
    if report.received >= cutoff or @is_evidence(id) { continue }
    bytes += @messages.read(id, message => message.bytes.size) else panic("a report has a message")
    @reports.remove(id)
    @messages.remove(id)
    removed += 1
    if bytes > max_bytes { return Progress { done: i + 1, removed } }
  }

  Progress { done: ids.size, removed }
}
