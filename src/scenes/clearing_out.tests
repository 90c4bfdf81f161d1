// Removing old reports.
import tasks
import time
import server/scenarios {
  anonymous, close, count_files_containing, main_host, move_clock, power_loss, set_disk_fault,
  start, wait,
}
import ../samples { ann, ann_and_bo, ann_failed, bo, entry, free_text, large_report, report }
import ./helpers {
  begin_message, clear_out, codes, deliver, deliver_many, end_message, far_future, history,
  last_received, lift, mailing_list, newest_message, one, pat, put_list, report_ids, sam, send,
  with_server,
}

with scenarios

const last_delay = report([entry(bo, "delayed", "4.4.7")])
data Arrived { id: Text, received: Text }

fn deliver_later(message: Str) -> Arrived {
  wait(1s)
  Arrived { id: deliver(message), received: last_received() }
}

fn deliver_three() -> (Arrived, Arrived, Arrived) {
  _ = put_list(ann_and_bo)
  first_delay = report([entry(bo, "delayed", "4.4.1")])
  (deliver_later(free_text), deliver_later(first_delay), deliver_later(last_delay))
}

test "staff can remove the reports from before a time, and a crash doesn't bring them back" {
  with_server(() => {
    (a, b, c) = deliver_three()
    only_c = `{"reports":[` + pat().get("/reports").json_at("reports.0") + "]}"
    events = history()
    expect clear_out(c.received).body == `{"removed":2}`
    if each(false, true) {
      power_loss()
      start([])
    }

    expect pat().get("/reports").body == only_c
    for gone in [a, b] { expect pat().get("/reports/{gone.id}").status() == 404 }
    expect pat().get("/reports/{c.id}").body == last_delay
    expect history() == events

    again = clear_out(c.received)
    expect again.status() == 200 and again.body == `{"removed":0}`
  })
}

test "a removal keeps a report that was received at exactly its time" {
  with_server(() => {
    (a, b, c) = deliver_three()
    for before in [a.received, "2001-01-01T00:00:00Z"] {
      expect clear_out(before).int_at("removed") == 0
    }

    received = time.parse(a.received) else panic("the server wrote it")
    just_after = each("{received + 1ms}", a.received.replace("Z", "000001+00:00"))
    expect clear_out(just_after).int_at("removed") == 1
    expect report_ids() == [c.id, b.id]
  })
}

test "a time in the future removes every report, but none that's saved afterward" {
  with_server(() => {
    _ = deliver_three()
    for removed in [3, 0] { expect clear_out(far_future).int_at("removed") == removed }
    expect pat().get("/reports").body == `{"reports":[]}`
    id = deliver("Another bounce.\r\n")
    expect report_ids() == [id]
    start([])
    expect report_ids() == [id]
  })
}

test "a repeat doesn't make a report any newer" {
  with_server(() => {
    (a, b, c) = deliver_three()
    expect deliver(free_text) == a.id and pat().get("/reports").int_at("reports.2.deliveries") == 2
    expect clear_out(b.received).int_at("removed") == 1
    expect report_ids() == [c.id, b.id]
  })
}

test "nothing is removed without a time and a token" {
  with_server(() => {
    (a, b, c) = deliver_three()
    for query in ["", "?before=", "?before=2100-01-01", "?before=yesterday"] {
      expect pat().delete("/reports{query}").status() == 400
    }

    expect anonymous().delete("/reports?before={far_future}").status() == 401
    expect report_ids() == [c.id, b.id, a.id]
  })
}

test "a removal with two times is refused, and removes nothing" {
  with_server(() => {
    id = deliver(free_text)
    reply = pat().delete("/reports?before=2000-01-01T00:00:00Z&before={far_future}")
    expect reply.status() == 400 and reply.text_at("error").contains("before")
    expect report_ids() == [id]
  })
}

test "one call removes more reports than fit on a page, or in a batch" {
  with_server(() => {
    _ = deliver_three()
    deliver_many(250)
    d = deliver_later("The last bounce.\r\n")
    expect clear_out(d.received).int_at("removed") == 253
    expect report_ids() == [d.id] and not pat().get("/reports").body.contains(`"next"`)
  })
}

test "a removal finds an old report behind newer ones, and before them if the clock went back" {
  with_server(() => {
    (a, b, _) = deliver_three()
    deliver_many(250)
    move_clock(-2h)
    start([])
    backdated = deliver("The clock went back.\r\n")
    expect clear_out(b.received).int_at("removed") == 2
    for id in [a.id, backdated] { expect pat().get("/reports/{id}").status() == 404 }
  })
}

test "a removal keeps a suspension's report until it's lifted, and a repeat can't then undo the lift" {
  with_server(() => {
    _ = deliver_three()
    id = deliver(ann_failed)
    suspensions = pat().get("/suspensions").body
    expect clear_out(far_future).int_at("removed") == 3
    expect pat().get("/suspensions").body == suspensions
    expect pat().get("/reports/{id}").body == ann_failed

    expect lift(ann).status() == 204
    events = history()
    expect clear_out(far_future).int_at("removed") == 1
    start([])
    expect deliver(ann_failed) != id and newest_message() == ann_failed
    expect mailing_list() == ann_and_bo and history() == events
  })
}

// ## The disk

test "a removed message leaves the disk within a day" {
  with_server(() => {
    (_, b, _) = deliver_three()
    expect count_files_containing(free_text) > 0
    expect clear_out(b.received).int_at("removed") == 1
    wait(24h)
    expect count_files_containing(free_text) == 0
  })
}

test "once the disk is full, staff can clear out reports, and then bounces are saved again" {
  set_time_limit(120s)
  with_server(() => {
    for i in 0..4 { _ = deliver(large_report("{i}@example.com")) }
    wait(1m)
    main_host().edit_disk(disk => { disk.free_bytes = 0 })
    begin_message("mx", [one])
    expect end_message("mx", large_report(ann)) == ["451 4.3.0 <{one}>"]
    close("mx")

    expect clear_out(far_future).int_at("removed") == 4
    wait(5m)
    _ = deliver(large_report(ann))
  })
}

test "a removal isn't confirmed if the disk takes no writes at all" {
  with_server(() => {
    (a, b, c) = deliver_three()
    set_disk_fault(:full)
    expect clear_out(far_future).status() == 507
    expect report_ids() == [c.id, b.id, a.id]
  })
}

// ## Crashes and races

test "whatever fails, a confirmed removal is kept, and sending it again finishes the job" {
  set_time_limit(120s)
  with_server(() => {
    (a, b, c) = deliver_three()
    reply = simulate(() => clear_out(c.received))
    power_loss()
    start([])
    left = report_ids()
    if reply.end is :status(200) { expect reply.int_at("removed") == 2 and left == [c.id] }
    for id in [a.id, b.id] {
      expect pat().get("/reports/{id}").status() == if left.has(id) { 200 } else { 404 }
    }

    expect clear_out(c.received).int_at("removed") == left.size - 1
    expect report_ids() == [c.id] and newest_message() == last_delay
  })
}

test "a removal that's killed between batches is finished by the next call" {
  with_server(() => {
    deliver_many(450)
    set_disk_fault(:slow(1s))
    _ = tasks.all(
      () => clear_out(far_future),
      () => {
        wait(1.5s)
        power_loss()
      },
    )
    set_disk_fault(:ok)
    start([])
    expect clear_out(far_future).int_at("removed") == 250
    expect report_ids().is_empty()
  })
}

test "a report that's saved during a long removal stays, though the time is in the future" {
  with_server(() => {
    deliver_many(450)
    set_disk_fault(:slow(1s))
    (reply, id) = tasks.all(() => clear_out(far_future), () => deliver(free_text))
    expect reply.int_at("removed") == 450 and report_ids() == [id]
  })
}

test "when two removals race a repeat, each report is counted once, and the lift stands" {
  with_server(() => {
    _ = deliver_three()
    _ = deliver(ann_failed)
    _ = lift(ann)
    events = history()
    begin_message("mx", [one])
    first_ids = report_ids()
    (replies, pats, sams) = simulate(
      only: [],
      () => tasks.all(
        () => send("mx", "{ann_failed}.\r\n"),
        () => clear_out(far_future).int_at("removed"),
        () => sam().delete("/reports?before={far_future}").int_at("removed"),
      ),
    )

    was_still_saved = replies[0].ends_with(first_ids[0])
    expect codes(replies) == "250" and not report_ids().any(id => first_ids.has(id))
    expect pats + sams + report_ids().size == if was_still_saved { 4 } else { 5 }
    expect mailing_list() == ann_and_bo and history() == events
  })
}
