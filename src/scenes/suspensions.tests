// Who is suspended, what staff see of that, and how they lift it.
import tasks
import server/scenarios { power_loss, start }
import ../samples {
  all_three, alumnus, ann, ann_and_bo, ann_failed, bo, cy, entry, original_recipient, report,
}
import ./helpers {
  begin_message, deliver, end_message, expect_history_to_explain, history, lift, mailing_list, one,
  outcomes, pat, put_list, sam, standing, with_server,
}

with scenarios

test "a permanent failure suspends that subscriber alone, and staff see why" {
  with_server(() => {
    _ = put_list(ann_and_bo)
    id = deliver(report([
      entry(bo, "delayed", "4.4.1"),
      entry("ann@EXAMPLE.com", "failed", "5.1.1") + "Diagnostic-Code: smtp; 550 No such user\r\n",
      entry("stranger@example.com", "failed", "5.1.2"),
    ]))
    _ = deliver(report([entry(ann, "failed", "5.2.1")]))

    power_loss()
    start([])
    expect mailing_list() == "{bo}\n"
    page = pat().get("/suspensions")
    expect page.text_at("suspensions.0.address") == ann
    expect page.text_at("suspensions.0.status") == "5.1.1"
    expect page.text_at("suspensions.0.diagnostic") == "smtp; 550 No such user"
    expect page.text_at("suspensions.0.report") == id
    expect not page.contains("stranger")
  })
}

test "temporary trouble, someone else's failure or an unreadable report doesn't cut off mail" {
  with_server(() => {
    _ = put_list("{ann}\n{one}\n")
    for message in [
      report([entry(ann, "failed", "4.4.7")]),
      report([entry(ann, "delayed", "5.1.1")]),
      report([entry("Ann@example.com", "failed", "5.1.1"), entry("jo{ann}", "failed", "5.1.1")]),
      report([original_recipient("rfc822; {ann}") + entry(bo, "failed", "5.1.1")]),
      report([entry(ann, "delayed", "4.4.1") + entry(bo, "failed", "5.1.1")]),
      ann_failed.replace("--outer--", ""),
      "Subject: a question\r\n\r\n{ann_failed}",
    ] {
      _ = deliver(message)
      expect mailing_list() == "{ann}\n{one}\n"
    }
  })
}

test "a suspension outlasts being left off the list" {
  with_server(() => {
    _ = put_list(ann_and_bo)
    _ = deliver(ann_failed)
    for list in [bo, ann_and_bo] { expect put_list(list).status() == 200 }
    expect mailing_list() == "{bo}\n"
  })
}

test "suspensions are listed a page at a time" {
  with_server(() => {
    addresses = List.filled_by(101, i => "{i.zero_pad(3)}@example.com")
    _ = put_list(addresses.join("\n"))
    _ = deliver(report(addresses.map(address => entry(address, "failed", "5.1.1"))))
    first = pat().get("/suspensions")
    expect first.text_at("suspensions.99.address") == "099@example.com"
    second = pat().get("/suspensions?cursor={first.text_at("next")}")
    expect second.text_at("suspensions.0.address") == "100@example.com"
      and not second.contains("next")
  })
}

// ## Standing

test "staff can see where an address stands, whether it's listed, suspended or unknown" {
  with_server(() => {
    _ = put_list(all_three)
    _ = deliver(ann_failed)
    suspension = pat().get("/suspensions").json_at("suspensions.0")
    anns =
      `{"address":"ann@example.com","listed":true,"mailed":false,"suspension":` + "{suspension}}"
    expect standing(ann).body == anns
    [first] = history() else panic("one entry makes one event")

    _ = put_list(alumnus)
    expect standing(ann).body == anns.replace("true", "false")
    expect standing(alumnus).body == `{"address":"bo@alumni.example","listed":true,"mailed":true}`
    expect standing("Di@EXAMPLE.com").body
      == `{"address":"Di@example.com","listed":false,"mailed":false}`

    _ = deliver(report([entry(ann, "failed", "5.1.1") + "X-Attempt: 2\r\n"]))
    expect outcomes() == ["not-listed", "suspended"] and history()[1] == first
  })
}

test "a standing needs an address" {
  with_server(() => {
    for query in ["", "?address=", "?address=ann"] {
      expect pat().get("/standing{query}").status() == 400
    }
  })
}

// ## Lifting

test "staff can lift a suspension, until a new report arrives" {
  with_server(() => {
    _ = put_list("{ann}\nac/dc@example.com\n")
    _ = deliver(report([
      entry(ann, "failed", "5.1.1"),
      entry("ac/dc@example.com", "failed", "5.1.1"),
    ]))
    expect pat().delete("/suspensions/ac%2Fdc@example.com").status() == 204
    expect mailing_list() == "ac/dc@example.com\n"
    expect pat().delete("/suspensions/ann@Example.com").status() == 204
    for absent in [ann, "nobody"] { expect pat().delete("/suspensions/{absent}").status() == 404 }

    _ = deliver(ann_failed)
    expect mailing_list() == "ac/dc@example.com\n"
  })
}

// Either route, up to where a note's text would begin.
fn lifts_with_note(address: Str) -> List<Text> {
  ["/suspensions?address={address}&note=", "/suspensions/{address}?note="]
}

test "a note may have 500 bytes, and nothing is lifted with a longer one" {
  with_server(() => {
    route = each(lifts_with_note(ann))
    _ = put_list(all_three)
    _ = deliver(ann_failed)
    longest = "é".repeat(250)
    for extra in ["é", "x"] {
      expect pat().delete(route + "{longest}{extra}".percent_encode()).status() == 400
    }

    expect mailing_list() == "{alumnus}\n{cy}\n" and outcomes() == ["suspended"]
    expect pat().delete(route + longest.percent_encode()).status() == 204
    expect history()[0].note == longest and history()[0].by == "pat"
  })
}

test "a note that's too long is refused even if there's nothing to lift" {
  with_server(() => {
    route = each(lifts_with_note(bo))
    _ = put_list(ann_and_bo)
    expect pat().delete(route + "x".repeat(501)).status() == 400
    expect pat().delete(route + "x".repeat(500)).status() == 404
    expect history().is_empty()
  })
}

test "a lift with an empty note makes an event with no note" {
  with_server(() => {
    _ = put_list(all_three)
    _ = deliver(ann_failed)
    expect pat().delete(each(lifts_with_note(ann))).status() == 204
    expect history()[0].outcome == "lifted" and history()[0].note is none
  })
}

test "whatever fails, a confirmed lift is kept, and it's saved with its event or not at all" {
  with_server(() => {
    _ = put_list(ann_and_bo)
    _ = deliver(ann_failed)
    reply = simulate(() => lift(ann))
    power_loss()
    start([])
    if reply.end is :status(204) { expect mailing_list() == ann_and_bo }
    expect_history_to_explain(ann)

    _ = lift(ann)
    expect outcomes() == ["lifted", "suspended"]
  })
}

test "when two lifts race a report, the history has each that happened, in the order that it did" {
  with_server(() => {
    _ = put_list(ann_and_bo)
    _ = deliver(ann_failed)
    begin_message("mx", [one])
    (_, pats, sams) = simulate(
      only: [],
      () => tasks.all(
        () => end_message("mx", report([entry(ann, "failed", "5.2.1")])),
        () => lift(ann).status(),
        () => sam().delete("/suspensions/{ann}").status(),
      ),
    )

    expect outcomes().reversed().join(" ") is "suspended already-suspended lifted"
      | "suspended lifted suspended" | "suspended lifted suspended lifted"
    lifters = history("outcome=lifted").filter_map(event => event.by)
    expect lifters.has("pat") == (pats == 204) and lifters.has("sam") == (sams == 204)
    expect_history_to_explain(ann)
  })
}
