// The HTTP routes for staff. Whoever has a staff token may use all of them.
import json { Json }
import server/http { Request, Response, SignedIn }
import server/verbs { Verbs }
import ./address { Address }
import ./state { database, Suspension }
import ./subscriber_list

const max_list_size = 32 << 20  // About a million addresses.
const page_size = 100

pub fn add_routes(edit router: http.Router<Text>) {
  router.with(http.Options { max_body: max_list_size, time_limit: 2m, cpu: 1m }, whole_list => {
    whole_list.write("PUT /subscribers", replace_subscribers)
    whole_list.read("GET /mailing-list", mailing_list)
  })

  router.read("GET /suspensions", list_suspensions)
}

// A page's `next` is the cursor for the page after it.
data Paging is http.Query { cursor: Text = "" }

// ## Subscribers

data ListSaved is Json { subscribers: Int }
data ListRefused is Json { error: Text }

fn replace_subscribers(caller: SignedIn<Text>, request: Request, body: http.Body) -> Response {
  list = subscriber_list.parse(body.bytes) catch line {
    refusal = ListRefused { error: "line {line.number} isn't an e-mail address" }
    return http.json(400, json.encode(refusal))
  }

  database.write(request, caller, (state, _) => {
    state.replace_subscribers(list)
    http.json_of(200, ListSaved { subscribers: state.subscribers.size() })
  })
}

fn mailing_list(_: SignedIn<Text>, request: Request) -> Response {
  database.read(request, state => {
    http.text(200, state.mailing_list().map(address => "{address}\n").join(""))
  })
}

// ## Suspensions

data SuspensionView { address: Text, since: Moment, status: Text, diagnostic: Text?, report: Text }
data SuspensionPage is Json { suspensions: List<SuspensionView>, next: Text? }

fn suspension_view(address: Address, suspension: Suspension) -> SuspensionView {
  SuspensionView {
    address: Text(address),
    since: suspension.since,
    status: suspension.entry.status,
    diagnostic: suspension.entry.diagnostic,
    report: suspension.report_id,
  }
}

fn list_suspensions(_: SignedIn<Text>, request: Request, paging: Paging) -> SuspensionPage {
  database.read(request, state => {
    page = state.suspensions.all()
      .page(paging.cursor, page_size, (address, row) => suspension_view(address, row))
    SuspensionPage { suspensions: page.items, next: page.next }
  })
}
