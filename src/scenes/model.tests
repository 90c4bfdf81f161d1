// Compares the whole server with a plain model, which shares no code with it.
import time
import server/scenarios { checkpoint, power_loss, start }
import ../drawn_reports { diagnostic, Fate, Fates, Person, Writer }
import ../history as saved_history
import ../samples { ann_and_bo }
import ./helpers {
  clear_out, deliver, expect_history_to_explain, far_future, history, last_received, lift,
  mailing_list, pat, put_list, report_ids, standing, with_server, SeenEvent,
}

with scenarios

type Event =
  | supply(has_ann: Bool, has_bo: Bool)
  | bounce(Fates, seed: u8)
  | bounce_cut_short(Fates)
  | failure(Person)
  | repeat(which: u8)
  | lift(Person)
  | clear_out(how_many: u8)
  | power_loss

type Events = List<Event> where it.size <= 12
data Reason { status: Text, diagnostic: Text, report: Text }
data Delivered { id: Text, message: Text, received: Text }

type Model {
  listed: List<Person> = [:ann, :bo],
  reasons: Map<Person, Reason> = Map(),
  saved: List<Delivered> = [],
  removed: List<Delivered> = [],
  history: List<SeenEvent> = [],  // the last made first
}

fn written(fates: [Fate], seed: Int) -> Text {
  var writer = Writer(seed)
  writer.report(fates)
}

fn Model.outcome(self, fate: Fate) -> Text {
  if fate.action is not :failed or fate.class is not :permanent { return "not-permanent" }
  if fate.is_for_someone_else() { return "forwarded" }
  if not @listed.has(fate.person) { return "not-listed" }
  if @reasons.has(fate.person) { "already-suspended" } else { "suspended" }
}

// The fates are what a reader should find in the message.
fn Model.bounce(edit self, message: Str, fates: [Fate]) {
  id = deliver(message)
  if @saved.first_where(earlier => earlier.message == message) is some(earlier) {
    expect id == earlier.id
    return
  }

  @saved.push(Delivered { id, message, received: last_received() })
  if @removed.any(earlier => earlier.message == message) { return }
  for position, fate in fates {
    outcome = @outcome(fate)
    @history.insert(0, SeenEvent {
      at: last_received(),
      outcome,
      address: fate.person.address,
      original: fate.other_addressee(),
      action: fate.action.name,
      status: fate.status(position),
      diagnostic: diagnostic(position),
      report: id,
    })

    if outcome == "suspended" {
      @reasons[fate.person] = Reason {
        status: fate.status(position),
        diagnostic: diagnostic(position),
        report: id,
      }
    }
  }
}

fn Model.lift(edit self, person: Person) {
  began = checkpoint().at
  status = pat().delete("/suspensions/{person.address}").status()
  expect status == if @reasons.has(person) { 204 } else { 404 }
  ended = @reasons.swap_remove(person) else return

  at = history()[0].at
  expect time.parse(at) is some(moment) and began <= moment.ms() <= checkpoint().at
  @history.insert(0, SeenEvent {
    at,
    outcome: "lifted",
    address: person.address,
    status: ended.status,
    diagnostic: ended.diagnostic,
    report: ended.report,
    by: "pat",
  })
}

fn Model.clear_out(edit self, before: Str) {
  due = @saved.filter(saved => {
    saved.received < before and not @reasons.any((_, reason) => reason.report == saved.id)
  })

  expect clear_out(before).int_at("removed") == due.size
  @saved.retain(saved => not due.has(saved))
  @removed += due
}

fn Model.play(edit self, event: Event) {
  match event {
    :supply(has_ann, has_bo) => {
      list = [Person.ann, :bo].filter(person => if person is :ann { has_ann } else { has_bo })
      status = put_list(list.map(person => "{person.address}\n").join("")).status()
      expect status == if list.is_empty() { 400 } else { 200 }
      if not list.is_empty() { @listed = list }
    }
    :bounce(fates, seed) => @bounce(written(fates, seed), fates)
    :bounce_cut_short(fates) => @bounce(written(fates, 0).trim_suffix("--outer--\r\n"), [])
    :failure(person) => {
      fates = [Fate { person, action: :failed, class: :permanent }]
      @bounce(written(fates, @saved.size), fates)
    }
    :repeat(which) => {
      sent = @removed + @saved
      if not sent.is_empty() { @bounce(sent[which % sent.size].message, []) }
    }
    :clear_out(how_many) =>
      @clear_out(@saved.get(how_many % (@saved.size + 1))?.received else far_future)
    :lift(person) => @lift(person)
    :power_loss => {
      power_loss()
      start([])
    }
  }
}

fn Model.expect_staff_to_see_it(self) {
  mailed = @listed.filter(person => not @reasons.has(person))
  expect mailing_list() == mailed.map(person => "{person.address}\n").join("")

  page = pat().get("/suspensions")
  expect page.int_at("suspensions.size") == @reasons.size
  for i, person in Person.all.filter(person => @reasons.has(person)) {
    expect page.text_at("suspensions.{i}.address") == person.address
    expect @reasons.get(person) == Reason {
      status: page.text_at("suspensions.{i}.status"),
      diagnostic: page.text_at("suspensions.{i}.diagnostic"),
      report: page.text_at("suspensions.{i}.report"),
    }
  }

  expect report_ids() == @saved.map(saved => saved.id).reversed()
  expect history() == @history
}

fn Model.expect_lookups_to_agree(self, person: Person, outcome: saved_history.Outcome) {
  address = person.address
  theirs = @history.filter(event => event.address == address or event.original == address)
  expect history("address={address}") == theirs
  expect history("outcome={outcome.label}")
    == @history.filter(event => event.outcome == outcome.label)
  expect history("address={address}&outcome={outcome.label}")
    == theirs.filter(event => event.outcome == outcome.label)

  page = standing(address)
  expect page.json_at("listed") == "{@listed.has(person)}"
  expect page.json_at("mailed") == "{mailing_list().lines().has(address)}"
}

test "after any events, staff see the list, the reasons, the reports and the history that they should" (
  events: Events,
  outcome: saved_history.Outcome,
) {
  with_server(() => {
    _ = put_list(ann_and_bo)
    var model = Model {}
    for event in events {
      model.play(event)
      model.expect_staff_to_see_it()
    }

    for person in Person.all {
      model.expect_lookups_to_agree(person, outcome)
      expect_history_to_explain(person.address)
    }

    for saved in model.saved {
      expect pat().get("/reports/{saved.id}").body == saved.message
    }

    for gone in model.removed { expect pat().get("/reports/{gone.id}").status() == 404 }
  })
}
