// The HTTP routes for staff. Whoever has a staff token may use all of them.
import json { Json }
import server/http { Request, Response, SignedIn }
import server/verbs { Verbs }
import ./state { database }
import ./subscriber_list

const max_list_size = 32 << 20  // About a million addresses.

pub fn add_routes(edit router: http.Router<Text>) {
  router.with(http.Options { max_body: max_list_size, time_limit: 2m, cpu: 1m }, whole_list => {
    whole_list.write("PUT /subscribers", replace_subscribers)
    whole_list.read("GET /mailing-list", mailing_list)
  })
}

data ListSaved is Json { subscribers: Int }
data ListRefused is Json { error: Text }

fn replace_subscribers(caller: SignedIn<Text>, request: Request, body: http.Body) -> Response {
  list = subscriber_list.parse(body.bytes) catch line {
    refusal = ListRefused { error: "line {line.number} isn't an e-mail address" }
    return http.json(400, json.encode(refusal))
  }

  database.write(request, caller, (state, _) => {
    state.replace_subscribers(list)
    http.json_of(200, ListSaved { subscribers: state.subscribers.size() })
  })
}

// The addresses that the next reminders may go to, one on each line.
fn mailing_list(_: SignedIn<Text>, request: Request) -> Response {
  database.read(request, state => {
    http.text(200, state.subscribers.all().keys().map(address => "{address}\n").join(""))
  })
}
