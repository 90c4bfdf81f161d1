// These tests run the real main on a simulated network, disk and clock.
import time
import server/scenarios { anonymous, checkpoint, power_loss, run_command, start, Reply, TestClient }
import server/two_worlds
import ./drawn_reports { diagnostic, Fate, Fates, Person, Writer }
import ./history as saved_history
import ./samples {
  all_three, alumnus, ann, ann_and_bo, ann_failed, bo, cut_short_after, cy, entry, free_text,
  report, report_of_parts, sample, sample_with_original, sample_with_text, status_part,
  without_report_type,
}
import ./scenes/helpers {
  begin_message, clear_out, deliver, expect_history_to_explain, far_future, history, last_received,
  lift, mailing_list, one, outcomes, pat, put_list, report_ids, send, standing, token, two,
  with_server, SeenEvent,
}

with scenarios

// ## LMTP

test "the server doesn't start without valid mailboxes" {
  scenarios.run(main, autostart: false, settings: ["STAFF_TOKENS=pat:{token}"], () => {
    for mailboxes in ["", "--mailbox {one} --mailbox bounces"] {
      ended = run_command("--listen 127.0.0.1:2424 --staff 127.0.0.1:8090 {mailboxes}")
      expect ended.exit_code == 2 and ended.stderr.contains("--mailbox")
    }
  })
}

// ## Forwarded reminders

fn ann_entry(original: Str, action: Str, status: Str) -> Text {
  "Original-Recipient: {original}\r\n" + entry(ann, action, status)
}

const forward_refused = ann_entry("rfc822; {alumnus}", "failed", "5.7.1")

// Delivers a message while all three are listed, and checks what staff are told of it.
fn expect_report(message: Str, is_readable: Bool, suspended: Int) {
  _ = put_list(all_three)
  _ = deliver(message)
  page = pat().get("/reports")
  expect page.json_at("reports.0").contains(`"unreadable"`) != is_readable
  expect page.int_at("reports.0.suspended") == suspended
}

test "a reminder that's forwarded to another subscriber, and refused there, suspends neither" {
  with_server(() => {
    message = report([forward_refused, ann_entry("rfc822; {ann}", "delivered", "2.0.0")])
    expect_report(message, is_readable: true, suspended: 0)
    expect mailing_list() == all_three
  })
}

test "the report's other entries count as usual, and the forwarded one is nobody's reason" {
  with_server(() => {
    message = report([
      forward_refused,
      ann_entry("rfc822; {ann}", "failed", "5.1.1"),
      entry(cy, "failed", "5.2.1"),
    ])
    expect_report(message, is_readable: true, suspended: 2)
    page = pat().get("/suspensions")
    expect page.text_at("suspensions.0.address") == ann
    expect page.text_at("suspensions.0.status") == "5.1.1"
    expect page.text_at("suspensions.1.address") == cy
    expect page.text_at("suspensions.1.status") == "5.2.1"
    expect mailing_list() == "{alumnus}\n"
  })
}

test "an original recipient that's another address suspends nobody, though it isn't listed" {
  with_server(() => {
    original = each("rfc822; Ann@example.com", "RFC822;<gone@else.EXAMPLE> (old)")
    expect_report(report([ann_entry(original, "failed", "5.1.1")]), is_readable: true, suspended: 0)
    expect mailing_list() == all_three
  })
}

test "one that's the same address, or isn't one, doesn't stop a suspension" {
  with_server(() => {
    original = each(`RFC822;<"ann"@EXAMPLE.com> (Ann)`, "x400; /G=Ann/", "ann")
    expect_report(report([ann_entry(original, "failed", "5.1.1")]), is_readable: true, suspended: 1)
    expect mailing_list() == "{alumnus}\n{cy}\n"
  })
}

// Delivers the sample with that Original-Recipient in Ann's entry, and returns the entry's event.
fn anns_event(original: Str) -> SeenEvent {
  _ = put_list(ann_and_bo)
  _ = deliver(sample_with_original(original))
  [_, event] = history() else panic("two entries make two events")
  expect event.address == ann
  event
}

test "an original recipient is read whatever its type, or with none" {
  with_server(() => {
    event = anns_event(each("utf-8; {bo}", "<{bo}>", bo))
    expect event.outcome == "forwarded" and event.original == bo
    expect mailing_list() == ann_and_bo
  })
}

test "one that has an @ but can't be read is someone else's" {
  with_server(() => {
    event =
      anns_event(each("rfc822; bö@example.com", "rfc822; bo@[192.0.2.1]", "rfc822; {bo} (open"))
    expect event.outcome == "forwarded" and event.original is none
    expect mailing_list() == ann_and_bo
  })
}

test "one that's Ann in any form, or has no @, leaves the failure hers" {
  with_server(() => {
    event = anns_event(each("utf-8; {ann}", "<ann@EXAMPLE.com>", "x400; /G=Ann/", "ann"))
    expect event.outcome == "suspended" and event.original is none
    expect mailing_list() == "{bo}\n"
  })
}

// ## Reports with no report-type

const untyped = without_report_type(
  report_of_parts([status_part([entry(cy, "failed", "5.1.1"), entry(ann, "failed", "4.4.7")])], "b")
)

test "a report with no report-type is read like any other" {
  with_server(() => {
    expect_report(untyped, is_readable: true, suspended: 1)
    expect mailing_list() == "{ann}\n{alumnus}\n"
  })
}

test "it's unreadable with a wrong or empty report-type, another type or no closing boundary" {
  with_server(() => {
    message = each(
      untyped.replace("boundary=b", "boundary=b; report-type=disposition-notification"),
      untyped.replace("boundary=b", `boundary=b; report-type=""`),
      untyped.replace("multipart/report", "multipart/mixed"),
      untyped.replace("--b--\r\n", ""),
    )
    expect_report(message, is_readable: false, suspended: 0)
    expect mailing_list() == all_three
  })
}

test "it's unreadable if its only status is in a report that it encloses" {
  with_server(() => {
    message = "Content-Type: multipart/report; boundary=b\r\n\r\n"
      + "--b\r\nContent-Type: message/rfc822\r\n\r\n{ann_failed}\r\n--b--\r\n"
    expect_report(message, is_readable: false, suspended: 0)
    expect mailing_list() == all_three
  })
}

// ## Words in a bounce's text

test "a sound report is read, though a line of its text begins with its type" {
  with_server(() => {
    _ = put_list(ann_and_bo)
    _ = deliver(
      each(
        sample_with_text("This notice is in the\r\nmultipart/report format."),
        sample_with_text("This notice is in the\r\n  multipart/report format."),
        sample.replace(
          "boundary=b\r\n\r\n",
          "boundary=b\r\n\r\nMultipart/report message follows.\r\n",
        ),
      )
    )
    expect standing(ann).text_at("suspension.status") == "5.1.1"
    expect outcomes() == ["not-permanent", "suspended"]
  })
}

test "an enclosed report isn't read, though a line of its text begins with a status's type" {
  with_server(() => {
    _ = put_list(ann_and_bo)
    _ = deliver(
      cut_short_after(
        each(
          sample,
          sample.replace("Content-Type: multipart", "Content-Type:\r\n multipart"),
          sample_with_text("The details are in the\r\nmessage/delivery-status part."),
        )
      )
    )
    expect pat().get("/reports").text_at("reports.0.unreadable").contains("damaged")
    expect history().is_empty() and mailing_list() == ann_and_bo
  })
}

// ## Mistyped queries

// Makes a call such as "GET /history". A PUT supplies a list of just Cy.
fn call(client: TestClient, line: Str) -> Reply {
  match line.cut(' ') {
    ("GET", some(target)) => client.get(target)
    ("PUT", some(target)) => client.put(target, cy, :text)
    ("DELETE", some(target)) => client.delete(target)
    else => panic("no route has that method")
  }
}

fn all_that_staff_see() -> List<Text> {
  ["/reports", "/history", "/suspensions", "/mailing-list", "/standing?address={ann}"].map(
    path => pat().get(path).body
  )
}

test "a call with a parameter that its route doesn't take is refused, and changes nothing" {
  with_server(() => {
    _ = put_list(ann_and_bo)
    for message in [sample, free_text] { _ = deliver(message) }
    before = all_that_staff_see()
    mistakes: List<(Text, Text)> = [
      ("DELETE /reports?before={far_future}&dry=1", "dry"),
      ("DELETE /suspensions/{ann}?notes=why", "notes"),
      ("GET /history?adress={bo}", "adress"),
      ("GET /mailing-list?limit=1", "limit"),
      ("PUT /subscribers?append=1", "append"),
      ("DELETE /reports?befor={far_future}", "befor"),
    ]

    for (line, name) in mistakes {
      reply = call(pat(), line)
      expect reply.status() == 400 and reply.text_at("error") == "unknown query parameter: {name}"
      expect call(anonymous(), line).status() == 401
    }

    expect all_that_staff_see() == before
    expect clear_out(far_future).body == `{"removed":1}`
  })
}

test "a parameter's name may be percent-encoded, and each unknown one is named" {
  with_server(() => {
    _ = put_list(ann_and_bo)
    _ = deliver(sample)
    expect pat().delete("/suspensions/{ann}?dry&note=why&by=sam").text_at("error")
      == "unknown query parameter: dry, by"
    expect pat().delete("/suspensions/{ann}?not%65=why").status() == 204
    expect history()[0].note == "why"
  })
}

test "HEAD takes the parameters that GET does" {
  with_server(() => {
    expect pat().call("HEAD", "/standing?address={ann}", "").status() == 200
    expect pat().call("HEAD", "/standing?address={ann}&dry=1", "").status() == 400
  })
}

// A sound call of each route, with every parameter that README.md gives it.
fn sound_calls(report_id: Str) -> List<(Text, List<Text>)> {
  [
    ("GET /mailing-list", []),
    ("GET /suspensions", ["cursor="]),
    ("GET /reports", ["cursor="]),
    ("GET /reports/{report_id}", []),
    ("GET /history", ["address={ann}", "outcome=suspended", "cursor="]),
    ("GET /standing", ["address={ann}"]),
    ("DELETE /suspensions/{ann}", ["note=why"]),
    ("DELETE /suspensions", ["address={bo}", "note=why"]),
    ("DELETE /reports", ["before={far_future}"]),
    ("PUT /subscribers", []),
  ]
}

test "every route takes its own parameters, and refuses any other, wherever it comes" (
  drawn_name: Text,
  position: u8,
  has_value: Bool,
) {
  with_server(() => {
    _ = put_list(ann_and_bo)
    _ = deliver(free_text)
    calls = sound_calls(deliver(report([ann, bo].map(whom => entry(whom, "failed", "5.1.1")))))
    before = all_that_staff_see()
    for (route, own) in calls {
      for name in [
        Text("address"),
        "before",
        "cursor",
        "note",
        "outcome",
        "Note",
        "x{drawn_name}",
      ] {
        if own.any(pair => pair.starts_with("{name}=")) { continue }
        var pairs = copy own
        pairs.insert(
          position % (own.size + 1),
          name.percent_encode() + if has_value { "=1" } else { "" },
        )
        reply = call(pat(), "{route}?{pairs.join("&")}")
        expect reply.status() == 400 and reply.text_at("error") == "unknown query parameter: {name}"
      }

      expect call(anonymous(), "{route}?dry=1").status() == 401
    }

    expect all_that_staff_see() == before
    for (route, own) in calls { expect call(pat(), "{route}?{own.join("&")}").status() < 300 }
  })
}

// ## Outsiders

test "every route needs a staff token" {
  with_server(() => {
    for stranger in [anonymous(), anonymous().with_header("authorization", "Bearer guess")] {
      expect stranger.put("/subscribers", "", :text).status() == 401
      expect stranger.delete("/suspensions/{ann}").status() == 401
      expect stranger.delete("/suspensions?address={ann}").status() == 401
      for path in ["/mailing-list", "/suspensions", "/reports", "/reports/1"] {
        expect stranger.get(path).status() == 401
      }

      for query in ["", "?address=ann", "?address={ann}"] {
        expect stranger.get("/history{query}").status() == 401
        expect stranger.get("/standing{query}").status() == 401
      }
    }
  })
}

// This calls every route that there is, including any that's added later.
test "without a token, no route tells who is listed or suspended" {
  two_worlds.run(with_server, worlds => {
    outsiders = [anonymous(), anonymous().with_header("authorization", "Bearer guess")]
    _ = worlds.secretly(owner: pat(), outsiders: outsiders, () => {
      _ = put_list(ann_and_bo)
      _ = deliver(ann_failed)
      pat().get("/suspensions")
    })

    worlds.also_get(["/suspensions/{ann}", "/history?address={ann}", "/standing?address={ann}"])
  })
}

test "nor does an LMTP reply" {
  with_server(() => {
    if each(false, true) { _ = put_list(ann_and_bo) }
    if each(false, true) { _ = deliver(report([entry(ann, "failed", "5.2.1")])) }
    begin_message("mx", [one])
    [saved] = send("mx", "{ann_failed}.\r\n") else panic("one recipient gets one reply")
    id = pat().get("/reports").text_at("reports.0.id")
    expect saved == "250 2.0.0 <{one}> Saved as report {id}"
    expect send("mx", "VRFY {ann}\r\nMAIL FROM:<{ann}>\r\nRCPT TO:<{ann}>\r\n") == [
      "252 2.0.0 Can't verify addresses, so try RCPT",
      "250 2.1.0 Sender OK",
      "550 5.1.1 No such bounce mailbox",
    ]
  })
}

// ## The whole server against a plain model

type Event =
  | supply(has_ann: Bool, has_bo: Bool)
  | bounce(Fates, seed: u8)
  | bounce_cut_short(Fates)
  | failure(Person)
  | repeat(which: u8)
  | lift(Person)
  | clear_out(how_many: u8)
  | power_loss

type Events = List<Event> where it.size <= 12

data Reason { status: Text, diagnostic: Text, report: Text }
data Delivered { id: Text, message: Text, received: Text }

type Model {
  listed: List<Person> = [:ann, :bo],
  reasons: Map<Person, Reason> = Map(),
  saved: List<Delivered> = [],
  removed: List<Delivered> = [],
  history: List<SeenEvent> = [],  // the last made first
}

fn Model.outcome(self, fate: Fate) -> Text {
  if fate.action is not :failed or fate.class is not :permanent { return "not-permanent" }
  if fate.is_for_someone_else() { return "forwarded" }
  if not @listed.has(fate.person) { return "not-listed" }
  if @reasons.has(fate.person) { "already-suspended" } else { "suspended" }
}

// The fates are what a reader should find in the message.
fn Model.bounce(edit self, message: Str, fates: [Fate]) {
  id = deliver(message)
  if @saved.first_where(earlier => earlier.message == message) is some(earlier) {
    expect id == earlier.id
    return
  }

  @saved.push(Delivered { id, message, received: last_received() })
  if @removed.any(earlier => earlier.message == message) { return }
  for position, fate in fates {
    outcome = @outcome(fate)
    @history.insert(0, SeenEvent {
      at: last_received(),
      outcome,
      address: fate.person.address,
      original: fate.other_addressee(),
      action: fate.action.name,
      status: fate.status(position),
      diagnostic: diagnostic(position),
      report: id,
    })

    if outcome == "suspended" {
      @reasons[fate.person] = Reason {
        status: fate.status(position),
        diagnostic: diagnostic(position),
        report: id,
      }
    }
  }
}

fn Model.lift(edit self, person: Person) {
  began = checkpoint().at
  status = pat().delete("/suspensions/{person.address}").status()
  expect status == if @reasons.has(person) { 204 } else { 404 }
  ended = @reasons.swap_remove(person) else return

  at = history()[0].at
  expect time.parse(at) is some(moment) and began <= moment.ms() <= checkpoint().at
  @history.insert(0, SeenEvent {
    at,
    outcome: "lifted",
    address: person.address,
    status: ended.status,
    diagnostic: ended.diagnostic,
    report: ended.report,
    by: "pat",
  })
}

fn Model.clear_out(edit self, before: Str) {
  due = @saved.filter(saved => {
    saved.received < before and not @reasons.any((_, reason) => reason.report == saved.id)
  })

  expect clear_out(before).int_at("removed") == due.size
  @saved.retain(saved => not due.has(saved))
  @removed += due
}

fn Model.play(edit self, event: Event) {
  match event {
    :supply(has_ann, has_bo) => {
      list = [Person.ann, :bo].filter(person => if person is :ann { has_ann } else { has_bo })
      status = put_list(list.map(person => "{person.address}\n").join("")).status()
      expect status == if list.is_empty() { 400 } else { 200 }
      if not list.is_empty() { @listed = list }
    }
    :bounce(fates, seed) => @bounce(written(fates, seed), fates)
    :bounce_cut_short(fates) => @bounce(written(fates, 0).trim_suffix("--outer--\r\n"), [])
    :failure(person) => {
      fates = [Fate { person, action: :failed, class: :permanent }]
      @bounce(written(fates, @saved.size), fates)
    }
    :repeat(which) => {
      sent = @removed + @saved
      if not sent.is_empty() { @bounce(sent[which % sent.size].message, []) }
    }
    :clear_out(how_many) =>
      @clear_out(@saved.get(how_many % (@saved.size + 1))?.received else far_future)
    :lift(person) => @lift(person)
    :power_loss => {
      power_loss()
      start([])
    }
  }
}

fn written(fates: [Fate], seed: Int) -> Text {
  var writer = Writer(seed)
  writer.report(fates)
}

fn Model.expect_staff_to_see_it(self) {
  mailed = @listed.filter(person => not @reasons.has(person))
  expect mailing_list() == mailed.map(person => "{person.address}\n").join("")

  page = pat().get("/suspensions")
  expect page.int_at("suspensions.size") == @reasons.size
  for i, person in Person.all.filter(person => @reasons.has(person)) {
    expect page.text_at("suspensions.{i}.address") == person.address
    expect @reasons.get(person) == Reason {
      status: page.text_at("suspensions.{i}.status"),
      diagnostic: page.text_at("suspensions.{i}.diagnostic"),
      report: page.text_at("suspensions.{i}.report"),
    }
  }

  expect report_ids() == @saved.map(saved => saved.id).reversed()
  expect history() == @history
}

fn Model.expect_lookups_to_agree(self, person: Person, outcome: saved_history.Outcome) {
  address = person.address
  theirs = @history.filter(event => event.address == address or event.original == address)
  expect history("address={address}") == theirs
  expect history("outcome={outcome.label}")
    == @history.filter(event => event.outcome == outcome.label)
  expect history("address={address}&outcome={outcome.label}")
    == theirs.filter(event => event.outcome == outcome.label)

  page = standing(address)
  expect page.json_at("listed") == "{@listed.has(person)}"
  expect page.json_at("mailed") == "{mailing_list().lines().has(address)}"
}

test "after any events, staff see the list, the reasons, the reports and the history that they should" (
  events: Events,
  outcome: saved_history.Outcome,
) {
  with_server(() => {
    _ = put_list(ann_and_bo)
    var model = Model {}
    for event in events {
      model.play(event)
      model.expect_staff_to_see_it()
    }

    for person in Person.all {
      model.expect_lookups_to_agree(person, outcome)
      expect_history_to_explain(person.address)
    }

    for saved in model.saved {
      expect pat().get("/reports/{saved.id}").body == saved.message
    }

    for gone in model.removed { expect pat().get("/reports/{gone.id}").status() == 404 }
  })
}
