// Refuses a call that has a query parameter which its route doesn't take. The library would ignore
// it, and then a removal with dry=1 would remove the reports.
import json { Json }
import url
import server/http { Response }
import ./staff

pub data StrictQueries {}

pub StrictQueries is http.Order<Text> {
  fn answer(self, edit arrived: http.Arrived<Text>, steps: http.OrderSteps<Text>) -> Response {
    arrived.require_path()
    found = arrived.require_route()
    method: Str = if found.method == "HEAD" { "GET" } else { found.method }
    known = staff.parameters_of("{method} {arrived.pattern(found)}")
    query = arrived.request().target().cut('?').1 else ""
    unknown = url.parse_query(query).map(pair => pair.name).filter(name => not known.has(name))
    if unknown.is_empty() { return arrived.run(steps, found) }
    arrived.require_caller()
    unknown_parameters_reply(unknown)
  }
}

data ErrorBody is Json { error: Text }

// Every other 400 is a failure with `error.bad_request`, whose message can't quote the caller.
fn unknown_parameters_reply(names: [Text]) -> Response {
  http.json(400, json.encode(ErrorBody { error: "unknown query parameter: {names.join(", ")}" }))
}
