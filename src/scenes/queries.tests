// Queries that a route can't take.
import server/scenarios { anonymous, Reply, TestClient, served_routes }
import ../samples { ann, ann_and_bo, bo, cy, entry, free_text, report, sample }
import ./helpers { clear_out, deliver, far_future, history, pat, put_list, with_server }

with scenarios

// Makes a call such as "GET /history". A PUT supplies a list of just Cy.
fn call(client: TestClient, line: Str) -> Reply {
  match line.cut(' ') {
    ("GET", some(target)) => client.get(target)
    ("PUT", some(target)) => client.put(target, cy, :text)
    ("DELETE", some(target)) => client.delete(target)
    else => panic("no route has that method")
  }
}

fn all_that_staff_see() -> List<Text> {
  ["/reports", "/history", "/suspensions", "/mailing-list", "/standing?address={ann}"].map(
    path => pat().get(path).body
  )
}

test "a call with a parameter that its route doesn't take is refused, and changes nothing" {
  with_server(() => {
    _ = put_list(ann_and_bo)
    for message in [sample, free_text] { _ = deliver(message) }
    before = all_that_staff_see()
    mistakes: List<(Text, Text)> = [
      ("DELETE /reports?before={far_future}&dry=1", "dry"),
      ("DELETE /suspensions/{ann}?notes=why", "notes"),
      ("GET /history?adress={bo}", "adress"),
      ("GET /mailing-list?limit=1", "limit"),
      ("PUT /subscribers?append=1", "append"),
      ("DELETE /reports?befor={far_future}", "befor"),
    ]

    for (line, name) in mistakes {
      reply = call(pat(), line)
      expect reply.status() == 400 and reply.text_at("error") == "unknown query parameter: {name}"
      expect call(anonymous(), line).status() == 401
    }

    expect all_that_staff_see() == before
    expect clear_out(far_future).body == `{"removed":1}`
  })
}

test "a parameter's name may be percent-encoded, and each unknown one is named" {
  with_server(() => {
    _ = put_list(ann_and_bo)
    _ = deliver(sample)
    expect pat().delete("/suspensions/{ann}?dry&note=why&by=sam").text_at("error")
      == "unknown query parameter: dry, by"
    expect pat().delete("/suspensions/{ann}?not%65=why").status() == 204
    expect history()[0].note == "why"
  })
}

test "HEAD takes the parameters that GET does" {
  with_server(() => {
    expect pat().call("HEAD", "/standing?address={ann}", "").status() == 200
    expect pat().call("HEAD", "/standing?address={ann}&dry=1", "").status() == 400
  })
}

// A sound call of each route, with every parameter that README.md gives it.
fn sound_calls(report_id: Str) -> List<(Text, List<Text>)> {
  [
    ("GET /mailing-list", []),
    ("GET /suspensions", ["cursor="]),
    ("GET /reports", ["cursor="]),
    ("GET /reports/{report_id}", []),
    ("GET /history", ["address={ann}", "outcome=suspended", "cursor="]),
    ("GET /standing", ["address={ann}"]),
    ("DELETE /suspensions/{ann}", ["note=why"]),
    ("DELETE /suspensions", ["address={bo}", "note=why"]),
    ("DELETE /reports", ["before={far_future}"]),
    ("PUT /subscribers", []),
  ]
}

test "the sound calls leave out no route" {
  with_server(() => { expect sound_calls("1").size == served_routes().size })
}

test "every route takes its own parameters, and refuses any other, wherever it comes" (
  drawn_name: Text,
  position: u8,
  has_value: Bool,
) {
  with_server(() => {
    _ = put_list(ann_and_bo)
    _ = deliver(free_text)
    calls = sound_calls(deliver(report([ann, bo].map(whom => entry(whom, "failed", "5.1.1")))))
    before = all_that_staff_see()
    for (route, own) in calls {
      for name in [
        Text("address"),
        "before",
        "cursor",
        "note",
        "outcome",
        "Note",
        "x{drawn_name}",
      ] {
        if own.any(pair => pair.starts_with("{name}=")) { continue }
        var pairs = copy own
        pairs.insert(
          position % (own.size + 1),
          name.percent_encode() + if has_value { "=1" } else { "" },
        )
        reply = call(pat(), "{route}?{pairs.join("&")}")
        expect reply.status() == 400 and reply.text_at("error") == "unknown query parameter: {name}"
      }

      expect call(anonymous(), "{route}?dry=1").status() == 401
    }

    expect all_that_staff_see() == before
    for (route, own) in calls { expect call(pat(), "{route}?{own.join("&")}").status() < 300 }
  })
}
