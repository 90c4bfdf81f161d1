// The HTTP routes for staff. Whoever has a staff token may use all of them.
import error
import json { Json }
import url
import server/http { Request, Response, SignedIn }
import server/verbs { Verbs }
import ./address { Address }
import ./cutoff
import ./history { Event, Outcome }
import ./state { database, Report, State, Suspension }
import ./subscriber_list

const max_list_size = 32 << 20  // About a million addresses.
const page_size = 100

pub fn add_routes(edit router: http.Router<Text>) {
  generous = http.Options { max_body: max_list_size, time_limit: 2m, cpu: 1m, memory: 4 << 30 }
  router.with(generous, whole_list => {
    whole_list.write("PUT /subscribers", replace_subscribers)
    whole_list.read("GET /mailing-list", mailing_list)
  })

  patient = http.Options { time_limit: forever, cpu: 1m }
  router.with(patient, long_work => long_work.write("DELETE /reports", clear_out_reports))

  router.read("GET /suspensions", list_suspensions)
  router.write("DELETE /suspensions/:address*", lift_by_path)
  router.write("DELETE /suspensions", lift_by_query)
  router.read("GET /reports", list_reports)
  router.read("GET /reports/:id", download_report)
  router.read("GET /history", list_events)
  router.read("GET /standing", show_standing)
}

// The query parameters that each route takes. The library would ignore any other.
table takes(route: Str, parameter: Str) -> Bool {
  "GET /suspensions" or "GET /reports" | "cursor"                           => true
  "DELETE /suspensions/:address*"      | "note"                             => true
  "DELETE /suspensions"                | "address" or "note"                => true
  "DELETE /reports"                    | "before"                           => true
  "GET /history"                       | "address" or "outcome" or "cursor" => true
  "GET /standing"                      | "address"                          => true
  _                                    | _                                  => false
}

// Keeps a call with any other parameter from reaching its route.
pub data StrictQueries {}

pub StrictQueries is http.Order<Text> {
  fn answer(self, edit arrived: http.Arrived<Text>, steps: http.OrderSteps<Text>) -> Response {
    arrived.require_path()
    found = arrived.require_route()
    method: Str = if found.method == "HEAD" { "GET" } else { found.method }
    route = "{method} {arrived.pattern(found)}"
    query = arrived.request().target().cut('?').1 else ""
    unknown = url.parse_query(query).map(pair => pair.name).filter(name => not takes(route, name))
    if unknown.is_empty() { return arrived.run(steps, found) }
    arrived.require_caller()
    refusal("unknown query parameter: {unknown.join(", ")}")
  }
}

data Refusal is Json { error: Text }

// Unlike `error.bad_request`, this can quote the caller, and isn't logged.
fn refusal(reason: Str) -> Response { http.json(400, json.encode(Refusal { error: reason })) }

// A page's `next` is the cursor for the page after it.
data Paging is http.Query { cursor: Text = "" }

// ## Subscribers

data ListSaved is Json { subscribers: Int }

fn replace_subscribers(caller: SignedIn<Text>, request: Request, body: http.Body) -> Response {
  list = subscriber_list.parse(body.bytes) catch line {
    return refusal("line {line.number} isn't an e-mail address")
  }

  // That's likelier to be a failed export than a wish to mail nobody.
  if list.is_empty() { return refusal("the list has no address in it") }

  database.write(request, caller, (state, _) => {
    state.replace_subscribers(list)
    http.json_of(200, ListSaved { subscribers: state.subscribers.size() })
  })
}

fn mailing_list(_: SignedIn<Text>, request: Request) -> Response {
  database.read(request, state => {
    http.text(200, state.mailing_list().map(address => "{address.written()}\n").join(""))
  })
}

// ## Suspensions

data SuspensionView { address: Text, since: Moment, status: Text, diagnostic: Text?, report: Text }
data SuspensionPage is Json { suspensions: List<SuspensionView>, next: Text? }

fn suspension_view(address: Address, suspension: Suspension) -> SuspensionView {
  // Staff see the reason that was saved, and the report that it came from.
  claim result.address == address.written() and result.report == suspension.report_id
  claim result.status == suspension.reason.status
  claim result.diagnostic == suspension.reason.diagnostic

  SuspensionView {
    address: address.written(),
    since: suspension.since,
    status: suspension.reason.status,
    diagnostic: suspension.reason.diagnostic,
    report: suspension.report_id,
  }
}

fn list_suspensions(_: SignedIn<Text>, request: Request, paging: Paging) -> SuspensionPage {
  database.read(request, state => {
    page = state.suspensions.all()
      .page(paging.cursor, page_size, (address, row) => suspension_view(address, row))
    SuspensionPage { suspensions: page.items, next: page.next }
  })
}

type Note = Text where it.size <= 500
data Why is http.Query { note: Note? }  // An empty one is read as none.

fn lift_by_path(
  caller: SignedIn<Text>,
  request: Request,
  address: http.WithSlashes,
  why: Why,
) -> Response {
  lift_suspension(caller, request, address.text, why.note)
}

// The router refuses a path that has . or .. as a segment, as the address a/./b@example.com would.
data Whom is http.Query { address: Text, note: Note? }

fn lift_by_query(caller: SignedIn<Text>, request: Request, whom: Whom) -> Response {
  lift_suspension(caller, request, whom.address, whom.note)
}

fn lift_suspension(
  caller: SignedIn<Text>,
  request: Request,
  address: Str,
  note: Note?,
) -> Response {
  subscriber = error.found(Address.parse(address))
  database.write(request, caller, (state, tx) => {
    if not state.lift_suspension(subscriber, tx.now, tx.user_id, note) { fail error.new(404) }
    http.empty(204)
  })
}

// ## Reports

data ReportView {
  id: Text,
  received: Moment,
  sender: Text,
  mailboxes: List<Text>,
  deliveries: Int,
  unreadable: Text?,
  suspended: Int,
}

data ReportPage is Json { reports: List<ReportView>, next: Text? }

fn report_view(id: Text, report: Report) -> ReportView {
  ReportView {
    id,
    received: report.received,
    sender: report.sender,
    mailboxes: report.mailboxes,
    deliveries: report.deliveries,
    unreadable: report.problem.map(problem => Text(problem.explanation)),
    suspended: report.suspended,
  }
}

// The newest comes first.
fn list_reports(_: SignedIn<Text>, request: Request, paging: Paging) -> ReportPage {
  database.read(request, state => {
    page = state.reports.all()
      .reversed()
      .page(paging.cursor, page_size, (id, row) => report_view(id, row))
    ReportPage { reports: page.items, next: page.next }
  })
}

// Anyone can write a bounce, so it's sent as a download, and not for a browser to show.
fn download_report(_: SignedIn<Text>, request: Request, id: Str) -> Response {
  message = database.read(request, state => error.found(state.messages.get(id)))
  http.bytes(200, "message/rfc822", message.bytes).as_attachment("{id}.eml")
}

// Reports are removed in many small changes, so that bounces don't wait long and memory stays low.
const max_batch_reports = 200
const max_batch_bytes = 8 << 20

data Clearing is http.Query { before: Text }
data Cleared is Json { removed: Int }

// This goes from the newest report to the oldest, so it never meets one that's saved meanwhile.
fn clear_out_reports(caller: SignedIn<Text>, request: Request, clearing: Clearing) -> Cleared {
  before =
    cutoff.parse(clearing.before) else fail error.bad_request("before isn't an RFC 3339 time")
  var removed = 0, cursor = ""
  loop {
    page = database.read(request, state => {
      state.reports.all().reversed().page(cursor, max_batch_reports, (id, _) => id)
    })

    removed += remove_in_batches(caller, page.items, before)
    cursor = page.next else return Cleared { removed }
  }
}

fn remove_in_batches(caller: SignedIn<Text>, ids: [Text], before: Moment) -> Int {
  var done = 0, removed = 0
  while done < ids.size {
    progress = database.change(caller, (state, tx) => {
      tx.allow_when_full()
      state.remove_reports(ids[done..], before, max_batch_bytes)
    })

    done += progress.done
    removed += progress.removed
  }

  removed
}

// ## History

data EventView {
  at: Moment,
  outcome: Text,
  address: Text?,
  original: Text?,
  action: Text?,
  status: Text,
  diagnostic: Text?,
  report: Text,
  by: Text?,
  note: Text?,
}

data EventPage is Json { events: List<EventView>, next: Text? }

fn event_view(event: Event) -> EventView {
  EventView {
    at: event.at,
    outcome: event.outcome.label,
    address: event.address.map(address => address.written()),
    original: event.original.map(original => original.written()),
    action: event.action.map(action => Text(action.name)),
    status: event.status,
    diagnostic: event.diagnostic,
    report: event.report_id,
    by: event.by,
    note: event.note,
  }
}

data EventSearch { address: Text?, outcome: Text?, cursor: Text = "" }

// An empty filter is refused, so that everyone's events can't pass for one subscriber's.
EventSearch is http.Query { null_is_none = false }

fn list_events(_: SignedIn<Text>, request: Request, search: EventSearch) -> EventPage {
  address = search.address.map(text => read_address(text))
  outcome = search.outcome.map(text => read_outcome(text))
  database.read(request, state => {
    page = state.history.page(address, outcome, search.cursor, page_size)
    EventPage { events: page.items.map(event => event_view(event)), next: page.next }
  })
}

fn read_address(text: Str) -> Address {
  Address.parse(text) else fail error.bad_request("address isn't an e-mail address")
}

fn read_outcome(text: Str) -> Outcome {
  Outcome.from_label(text) else fail error.bad_request("outcome isn't one that an event can have")
}

// ## Standing

data Lookup is http.Query { address: Text }
data Standing is Json { address: Text, listed: Bool, mailed: Bool, suspension: SuspensionView? }

fn standing(state: State, address: Address) -> Standing {
  // It agrees with the list, the mailing list and the suspensions.
  claim result.listed == (state.subscribers.row(address) is not none)
  claim result.mailed == state.mailing_list().has(address)
  claim result.suspension
    == state.suspensions.row(address).map(row => suspension_view(address, row))

  listed = state.subscribers.has(address)
  suspension = state.suspensions.get(address).map(row => suspension_view(address, row))
  Standing { address: address.written(), listed, mailed: listed and suspension is none, suspension }
}

fn show_standing(_: SignedIn<Text>, request: Request, lookup: Lookup) -> Standing {
  address = read_address(lookup.address)
  database.read(request, state => standing(state, address))
}
