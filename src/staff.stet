// The HTTP routes for staff. Whoever has a staff token may use all of them.
import error
import format
import json { Json }
import server/http { Request, Response, SignedIn }
import server/verbs { Verbs }
import ./address { Address }
import ./cutoff
import ./history { Event, Outcome }
import ./state { database, Report, State, Suspension }
import ./subscriber_list

const max_list_size = 32 << 20  // About a million addresses.
const page_size = 100

const replace_list_route = "PUT /subscribers"
const mailing_list_route = "GET /mailing-list"
const suspensions_route = "GET /suspensions"
const lift_by_path_route = "DELETE /suspensions/:address*"
const lift_by_address_route = "DELETE /suspensions"
const reports_route = "GET /reports"
const download_route = "GET /reports/:id"
const clear_out_route = "DELETE /reports"
const history_route = "GET /history"
const standing_route = "GET /standing"

pub fn add_routes(edit router: http.Router<Text>) {
  router.with(whole_list_limits, group => {
    group.write(replace_list_route, replace_subscribers)
    group.read(mailing_list_route, mailing_list)
  })

  router.with(clear_out_limits, group => group.write(clear_out_route, clear_out_reports))

  router.read(suspensions_route, list_suspensions)
  router.write(lift_by_path_route, lift_by_path)
  router.write(lift_by_address_route, lift_by_address)
  router.read(reports_route, list_reports)
  router.read(download_route, download_report)
  router.read(history_route, list_events)
  router.read(standing_route, show_standing)
}

// A route's query parameters are the fields of its handler's query type, so to add a parameter, add
// a field there. Any other is refused (strict_queries.stet).
pub table parameters_of(route: Str) -> [Str] {
  staff.suspensions_route     => fields_of<PageQuery>
  staff.lift_by_path_route    => fields_of<LiftByPathQuery>
  staff.lift_by_address_route => fields_of<LiftByAddressQuery>
  staff.reports_route         => fields_of<PageQuery>
  staff.clear_out_route       => fields_of<ClearOutQuery>
  staff.history_route         => fields_of<HistoryQuery>
  staff.standing_route        => fields_of<StandingQuery>
  else                        => []
}

const fields_of<Q: http.Query>: List<Str> = format.names_of<Q, http.InQuery>()

// These routes handle the whole list at once, and the largest takes about a minute.
const whole_list_limits: http.Options = http.Options {
  max_body: max_list_size,
  time_limit: 2m,
  cpu: 1m,  // the most that the library allows
  // A million addresses need more than the 256 MiB that a request usually gets. This sets nothing
  // aside, and is only high enough to be out of the way. The limit that counts is the whole
  // server's, such as 768 MiB, and a list that doesn't fit in that gets 507.
  memory: 4 << 30,
}

// A removal goes through every report, and there may be any number. So it has no time limit, and
// the most CPU time that the library allows.
const clear_out_limits: http.Options = http.Options { time_limit: forever, cpu: 1m }

// A page's `next` is the cursor for the page after it.
data PageQuery is http.Query { cursor: Text = "" }

// ## Subscribers

data ListSaved is Json { subscribers: Int }

fn replace_subscribers(caller: SignedIn<Text>, request: Request, body: http.Body) -> Response {
  list = subscriber_list.parse(body.bytes) catch line {
    fail error.bad_request("line {line.number} isn't an e-mail address")
  }

  // That's likelier to be a failed export than a wish to mail nobody.
  if list.is_empty() { fail error.bad_request("the list has no address in it") }

  database.write(request, caller, (state, _) => {
    state.replace_subscribers(list)
    http.json_of(200, ListSaved { subscribers: state.subscribers.size() })
  })
}

fn mailing_list(_: SignedIn<Text>, request: Request) -> Response {
  database.read(request, state => {
    http.text(200, state.mailing_list().map(address => "{address.written()}\n").join(""))
  })
}

// ## Suspensions

data SuspensionView { address: Text, since: Moment, status: Text, diagnostic: Text?, report: Text }
data SuspensionPage is Json { suspensions: List<SuspensionView>, next: Text? }

fn suspension_view(address: Address, suspension: Suspension) -> SuspensionView {
  // Staff see the reason that was saved, and the report that it came from.
  claim result.address == address.written() and result.report == suspension.report_id
  claim result.status == suspension.reason.status
  claim result.diagnostic == suspension.reason.diagnostic

  SuspensionView {
    address: address.written(),
    since: suspension.since,
    status: suspension.reason.status,
    diagnostic: suspension.reason.diagnostic,
    report: suspension.report_id,
  }
}

fn list_suspensions(_: SignedIn<Text>, request: Request, query: PageQuery) -> SuspensionPage {
  database.read(request, state => {
    page = state.suspensions.all()
      .page(query.cursor, page_size, (address, row) => suspension_view(address, row))
    SuspensionPage { suspensions: page.items, next: page.next }
  })
}

type Note = Text where it.size <= 500
data LiftByPathQuery is http.Query { note: Note? }  // An empty one is read as none.

fn lift_by_path(
  caller: SignedIn<Text>,
  request: Request,
  address: http.WithSlashes,
  query: LiftByPathQuery,
) -> Response {
  lift_suspension(caller, request, address.text, query.note)
}

// The router refuses a path that has . or .. as a segment, as the address a/./b@example.com would.
data LiftByAddressQuery is http.Query { address: Text, note: Note? }

fn lift_by_address(
  caller: SignedIn<Text>,
  request: Request,
  query: LiftByAddressQuery,
) -> Response {
  lift_suspension(caller, request, query.address, query.note)
}

fn lift_suspension(
  caller: SignedIn<Text>,
  request: Request,
  address: Str,
  note: Note?,
) -> Response {
  subscriber = error.found(Address.parse(address))
  database.write(request, caller, (state, tx) => {
    if not state.lift_suspension(subscriber, tx.now, tx.user_id, note) { fail error.new(404) }
    http.empty(204)
  })
}

// ## Reports

data ReportView {
  id: Text,
  received: Moment,
  sender: Text,
  mailboxes: List<Text>,
  deliveries: Int,
  unreadable: Text?,
  suspended: Int,
}

data ReportPage is Json { reports: List<ReportView>, next: Text? }

fn report_view(id: Text, report: Report) -> ReportView {
  ReportView {
    id,
    received: report.received,
    sender: report.sender,
    mailboxes: report.mailboxes,
    deliveries: report.deliveries,
    unreadable: report.problem.map(problem => Text(problem.explanation)),
    suspended: report.suspended,
  }
}

// The newest comes first.
fn list_reports(_: SignedIn<Text>, request: Request, query: PageQuery) -> ReportPage {
  database.read(request, state => {
    page = state.reports.all()
      .reversed()
      .page(query.cursor, page_size, (id, row) => report_view(id, row))
    ReportPage { reports: page.items, next: page.next }
  })
}

// Anyone can write a bounce, so it's sent as a download, and not for a browser to show.
fn download_report(_: SignedIn<Text>, request: Request, id: Str) -> Response {
  message = database.read(request, state => error.found(state.messages.get(id)))
  http.bytes(200, "message/rfc822", message.bytes).as_attachment("{id}.eml")
}

// Reports are removed in many small changes, so that bounces don't wait long and memory stays low.
const max_batch_reports = 200
const max_batch_bytes = 8 << 20

data ClearOutQuery is http.Query { before: Text }
data Cleared is Json { removed: Int }

// This goes from the newest report to the oldest, so it never meets one that's saved meanwhile.
fn clear_out_reports(caller: SignedIn<Text>, request: Request, query: ClearOutQuery) -> Cleared {
  before = cutoff.parse(query.before) else fail error.bad_request("before isn't an RFC 3339 time")
  var removed = 0, cursor = ""
  loop {
    page = database.read(request, state => {
      state.reports.all().reversed().page(cursor, max_batch_reports, (id, _) => id)
    })

    removed += remove_in_batches(caller, page.items, before)
    cursor = page.next else return Cleared { removed }
  }
}

fn remove_in_batches(caller: SignedIn<Text>, ids: [Text], before: Moment) -> Int {
  var done = 0, removed = 0
  while done < ids.size {
    progress = database.change(caller, (state, tx) => {
      tx.allow_when_full()
      state.remove_reports(ids[done..], before, max_batch_bytes)
    })

    done += progress.done
    removed += progress.removed
  }

  removed
}

// ## History

data EventView {
  at: Moment,
  outcome: Text,
  address: Text?,
  original: Text?,
  action: Text?,
  status: Text,
  diagnostic: Text?,
  report: Text,
  by: Text?,
  note: Text?,
}

data EventPage is Json { events: List<EventView>, next: Text? }

fn event_view(event: Event) -> EventView {
  EventView {
    at: event.at,
    outcome: event.outcome.label,
    address: event.address.map(address => address.written()),
    original: event.original.map(original => original.written()),
    action: event.action.map(action => Text(action.name)),
    status: event.status,
    diagnostic: event.diagnostic,
    report: event.report_id,
    by: event.by,
    note: event.note,
  }
}

data HistoryQuery { address: Text?, outcome: Text?, cursor: Text = "" }

// An empty filter is refused, so that everyone's events can't pass for one subscriber's.
HistoryQuery is http.Query { null_is_none = false }

fn list_events(_: SignedIn<Text>, request: Request, query: HistoryQuery) -> EventPage {
  address = query.address.map(text => read_address(text))
  outcome = query.outcome.map(text => read_outcome(text))
  database.read(request, state => {
    page = state.history.page(address, outcome, query.cursor, page_size)
    EventPage { events: page.items.map(event => event_view(event)), next: page.next }
  })
}

fn read_address(text: Str) -> Address {
  Address.parse(text) else fail error.bad_request("address isn't an e-mail address")
}

fn read_outcome(text: Str) -> Outcome {
  Outcome.from_label(text) else fail error.bad_request("outcome isn't one that an event can have")
}

// ## Standing

data StandingQuery is http.Query { address: Text }
data Standing is Json { address: Text, listed: Bool, mailed: Bool, suspension: SuspensionView? }

fn standing(state: State, address: Address) -> Standing {
  // It agrees with the list, the mailing list and the suspensions.
  claim result.listed == (state.subscribers.row(address) is not none)
  claim result.mailed == state.mailing_list().has(address)
  claim result.suspension
    == state.suspensions.row(address).map(row => suspension_view(address, row))

  listed = state.subscribers.has(address)
  suspension = state.suspensions.get(address).map(row => suspension_view(address, row))
  Standing { address: address.written(), listed, mailed: listed and suspension is none, suspension }
}

fn show_standing(_: SignedIn<Text>, request: Request, query: StandingQuery) -> Standing {
  address = read_address(query.address)
  database.read(request, state => standing(state, address))
}
