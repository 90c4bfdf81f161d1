// What the mail system is told, and when.
import tasks
import server/scenarios {
  checkpoint, close, connect_to, send_sigterm, set_disk_fault, wait, write_bytes,
}
import ../samples {
  all_three, alumnus, ann, ann_and_bo, ann_failed, bo, cy, entry, large_report, report,
}
import ./helpers {
  begin_message, codes, end_message, history, mailing_list, newest_message, one, outcomes, pat,
  put_list, send, two, with_server,
}

with scenarios

test "a session greets, lists its extensions, survives bad commands and says goodbye" {
  with_server(() => {
    connect_to("mx", 2424)
    expect send("mx", "") == ["220 bounce-sink LMTP ready"]
    expect codes(send("mx", "EHLO mx.example\r\nWHAT\r\nNOOP {"x".repeat(2_000)}\r\nNOOP\r\n"))
      == "500 500 500 250"
    expect send("mx", "LHLO mx.example\r\n").join("|")
      == "250-bounce-sink|250-PIPELINING|250-ENHANCEDSTATUSCODES|250-8BITMIME|250 SIZE 10485760"

    last = write_bytes("mx", "QUIT\r\nNOOP\r\n", 1s)
    expect last.bytes() == "221 2.0.0 Goodbye\r\n" and last.is_closed()
  })
}

test "each accepted recipient gets one final reply, in order, and a refused one gets none" {
  with_server(() => {
    begin_message("mx", [two, "ann@example.com", one, two])
    expect end_message("mx", "hello\r\n")
      == ["250 2.0.0 <{two}>", "250 2.0.0 <{one}>", "250 2.0.0 <{two}>"]

    // The next transaction is sent all at once, and owes nothing to the first one's recipients.
    expect codes(send("mx", "MAIL FROM:<>\r\nRCPT TO:<{one}>\r\nDATA\r\n")) == "250 250 354"
    expect codes(send("mx", ".\r\nDATA\r\nQUIT\r\n")) == "250 503 221"
  })
}

test "only a dot between two CRLFs ends a message" {
  with_server(() => {
    begin_message("mx", [one])
    expect send("mx", "a\n.\nNOOP\r\nb\n.\r\nNOOP\r\n.\nNOOP\r\n..\r\n").is_empty()
    expect end_message("mx", "") == ["250 2.0.0 <{one}>"]
    expect newest_message() == "a\n.\nNOOP\r\nb\n.\r\nNOOP\r\n\nNOOP\r\n.\r\n"
  })
}

test "a message that's dropped before its final dot isn't saved, and suspends nobody" {
  with_server(() => {
    _ = put_list(ann_and_bo)
    begin_message("mx", [one])
    expect send("mx", "{ann_failed}{each("", ".", ".\r")}").is_empty()
    close("mx")
    wait(1s)
    expect pat().get("/reports").json_at("reports") == "[]"
    expect mailing_list() == ann_and_bo
  })
}

test "if the report can't be saved, every recipient is told to try again" {
  with_server(() => {
    begin_message("mx", [one, two])
    set_disk_fault(:full)
    expect end_message("mx", "hello\r\n") == ["451 4.3.0 <{one}>", "451 4.3.0 <{two}>"]
    expect codes(send("mx", "NOOP\r\n")) == "250"
  })
}

test "a silent client is told why it's dropped" {
  with_server(() => {
    begin_message("mx", [one])
    wait(6m)
    expect send("mx", "") == ["421 4.4.2 Timed out"]
  })
}

// ## Several clients

test "clients that deliver at once get their own replies, and a subscriber is suspended once" {
  with_server(() => {
    _ = put_list(ann_and_bo)
    messages = [
      ann_failed,
      ann_failed,
      report([entry(bo, "delayed", "4.4.1"), entry(ann, "failed", "5.2.1")]),
    ]
    mailboxes = [one, two, one]
    for i, mailbox in mailboxes { begin_message("mx-{i}", [mailbox]) }
    replies = simulate(only: [], () => tasks.map_index(3, i => end_message("mx-{i}", messages[i])))
    for i, mailbox in mailboxes { expect replies[i] == ["250 2.0.0 <{mailbox}>"] }

    expect mailing_list() == "{bo}\n"
    page = pat().get("/reports")
    expect page.int_at("reports.0.suspended") + page.int_at("reports.1.suspended") == 1
    expect page.int_at("reports.0.deliveries") + page.int_at("reports.1.deliveries") == 3
    expect outcomes("address={ann}") == ["already-suspended", "suspended"]
    expect outcomes("address={bo}") == ["not-permanent"]
  })
}

test "large reports take turns, while a small one goes ahead, and each is answered" {
  with_server(() => {
    _ = put_list(all_three)
    messages = [large_report(ann), large_report(alumnus), report([entry(cy, "failed", "5.1.1")])]
    for i in 0..3 { begin_message("mx-{i}", [one]) }
    set_disk_fault(:slow(500ms))
    replies = tasks.map_index(3, i => {
      wait(100ms * i)
      codes(send("mx-{i}", "{messages[i]}.\r\n"))
    })

    expect replies == ["250", "250", "250"]
    expect history().map(event => event.address else "") == [alumnus, cy, ann]
  })
}

// ## Shutting down

test "a shutdown answers for a report that's being saved, and tells an idle client" {
  with_server(() => {
    connect_to("idle", 2424)
    expect codes(send("idle", "")) == "220"
    begin_message("mx", [one, two])
    set_disk_fault(:slow(1s))
    since = checkpoint()
    (replies, _) = tasks.all(
      () => send("mx", "hello\r\n.\r\n"),
      () => {
        wait(100ms)
        send_sigterm()
      },
    )
    expect codes(replies) == "250 250 421"
    expect codes(send("idle", "")) == "421"
    expect since.exit_codes() == [0]
  })
}

test "a shutdown answers for a large report that's waiting for its turn" {
  with_server(() => {
    messages = [large_report(ann), large_report(bo)]
    for i in 0..2 { begin_message("mx-{i}", [one]) }
    set_disk_fault(:slow(500ms))
    (replies, _) = tasks.all(
      () => tasks.map_index(2, i => codes(send("mx-{i}", "{messages[i]}.\r\n"))),
      () => {
        wait(100ms)
        send_sigterm()
      },
    )
    expect replies == ["250 421", "250 421"]
  })
}
