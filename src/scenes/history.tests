// The events that reports and lifts make, and how staff search them.
import server/scenarios { kill, move_clock, power_loss, start, wait }
import ../samples { all_three, alumnus, ann, ann_failed, cy, entry, original_recipient, report }
import ./helpers {
  deliver, events_in, history, last_received, one, outcomes, pat, put_list, sam, two, with_server,
  SeenEvent,
}

with scenarios

const seven_entries = report([
  entry(ann, "Delayed", "4.4.1"),
  entry(ann, "failed", "5.1.1"),
  entry(ann, "failed", "5.2.1"),
  original_recipient("rfc822; {alumnus}") + entry(cy, "failed", "5.7.1"),
  entry("CY@Example.COM", "failed", "5.1.1"),
  entry("/G=Di/", "failed", "5.1.1").replace("rfc822", "x400"),
  entry(cy, "failed", "4.4.7"),
])

test "each entry makes an event, which says what came of it" {
  with_server(() => {
    _ = put_list(all_three)
    id = deliver(seven_entries)
    expect pat().get("/reports").int_at("reports.0.suspended") == 1

    failed = SeenEvent {
      at: last_received(),
      outcome: "",
      action: "failed",
      status: "5.1.1",
      report: id,
    }

    expect history() == [
      SeenEvent { ..failed, outcome: "not-permanent", address: cy, status: "4.4.7" },
      SeenEvent { ..failed, outcome: "no-address" },
      SeenEvent { ..failed, outcome: "not-listed", address: "CY@example.com" },
      SeenEvent { ..failed, outcome: "forwarded", address: cy, original: alumnus, status: "5.7.1" },
      SeenEvent { ..failed, outcome: "already-suspended", address: ann, status: "5.2.1" },
      SeenEvent { ..failed, outcome: "suspended", address: ann },
      SeenEvent {
        ..failed,
        outcome: "not-permanent",
        address: ann,
        action: "delayed",
        status: "4.4.1",
      },
    ]
  })
}

test "an event's addresses are written as staff get them, and its diagnostic is cut short" {
  with_server(() => {
    _ = deliver(report([
      entry("a..b@EXAMPLE.com", "failed", "5.1.1")
        + original_recipient("rfc822; <.c@example.com>")
        + "Diagnostic-Code: {"x".repeat(1_001)}\r\n",
    ]))
    [event] = history() else panic("one entry makes one event")
    expect event.address == `"a..b"@example.com` and event.original == `".c"@example.com`
    expect event.diagnostic == "x".repeat(1_000)
  })
}

test "the last event that was made comes first, even if the clock goes back" {
  with_server(() => {
    _ = deliver(report([entry(ann, "delayed", "4.4.1")]))
    move_clock(-2h)
    start([])
    _ = deliver(ann_failed)
    [later, earlier] = history() else panic("two entries make two events")
    expect later.status == "5.1.1" and later.at < earlier.at
  })
}

test "a lift makes an event, but a refused one, a repeat and an unreadable report make none" {
  with_server(() => {
    _ = put_list(all_three)
    full = report([entry(ann, "failed", "5.2.2") + "Diagnostic-Code: smtp; 552 full\r\n"])
    first = SeenEvent {
      report: deliver(full),
      at: last_received(),
      outcome: "suspended",
      address: ann,
      action: "failed",
      status: "5.2.2",
      diagnostic: "smtp; 552 full",
    }

    wait(1m)
    for status in [204, 404] {
      expect sam().delete("/suspensions/ann%40example.com?note=She%20phoned").status() == status
    }

    wait(1m)
    for message in [full, "hello\r\n"] { _ = deliver(message) }
    id = deliver(ann_failed)

    events = history()
    [second, lifted, _] = events else panic("there are three events")
    expect second
      == SeenEvent { ..first, at: last_received(), status: "5.1.1", diagnostic: none, report: id }
    expect lifted == SeenEvent {
      ..first,
      at: lifted.at,
      outcome: "lifted",
      action: none,
      by: "sam",
      note: "She phoned",
    }

    expect events[2] == first and first.at < lifted.at < second.at

    if each(true, false) { kill() } else { power_loss() }
    start([])
    expect history() == events
  })
}

// ## Filters and pages

fn statuses(query: Str) -> List<Text> { history(query).map(event => event.status) }

test "staff can filter the history by either of an event's addresses, by outcome, or by both" {
  with_server(() => {
    _ = put_list(all_three)
    _ = deliver(seven_entries)
    expect outcomes("address={alumnus}") == ["forwarded"]
    expect statuses("address=cy@EXAMPLE.com") == ["4.4.7", "5.7.1"]
    expect statuses("outcome=not-permanent") == ["4.4.7", "4.4.1"]
    expect statuses("address={alumnus}&outcome=forwarded&cursor=") == ["5.7.1"]

    [delay] = history("address={ann}&outcome=not-permanent") else panic("Ann has one delay")
    expect delay.status == "4.4.1" and delay.action == "delayed"
    for query in ["outcome=lifted", "address=di@example.com", "address=ann@example.co"] {
      expect pat().get("/history?{query}").body == `{"events":[]}`
    }
  })
}

test "the history finds an entry with no address by its original recipient" {
  with_server(() => {
    _ = deliver(report([original_recipient("rfc822; {ann}") + entry("di", "failed", "5.1.1")]))
    [event] = history("address={ann}") else panic("one entry makes one event")
    expect event.outcome == "no-address" and event.address is none and event.original == ann
  })
}

test "the history refuses a filter that isn't an address or an outcome" {
  with_server(() => {
    for query in ["outcome=bounced", "outcome=not_listed", "outcome=", "address=ann", "address="] {
      expect pat().get("/history?{query}").status() == 400
    }
  })
}

fn numbered_delay(address: Str, number: Int) -> Text {
  entry(address, "delayed", "4.4.1") + "Diagnostic-Code: smtp; {number}\r\n"
}

// Each of the 250 numbers has an entry for Ann and one for Bo, and a filter keeps one or both.
test "events that arrive between pages never make the history skip or repeat one" {
  with_server(() => {
    is_only_ann = each(true, false)
    people: List<Text> = if is_only_ann { [ann] } else { [ann, alumnus] }
    filter = "{if is_only_ann { "address={ann}" } else { "" }}{each("", "&outcome=not-permanent")}"
    _ = put_list(all_three)
    numbers = List.filled_by(250, i => i + 1)
    _ = deliver(report(numbers.flat_map(n => [numbered_delay(ann, n), numbered_delay(alumnus, n)])))

    expected = numbers.flat_map(n => people.map(person => "{person} smtp; {n}")).reversed()
    pages = expected.chunks(100).list()
    var cursor = ""
    for i, lines in pages {
      page = pat().get("/history?{filter}&cursor={cursor}")
      expect events_in(page).map(event => "{event.address else ""} {event.diagnostic else ""}")
        == lines
      expect page.body.contains(`"next"`) == (i < pages.size - 1)
      if i < pages.size - 1 { cursor = page.text_at("next") }
      _ = deliver(report([numbered_delay(ann, 1_000 + i)]))
    }
  })
}
