// What can be seen or done without a staff token.
import server/scenarios { anonymous }
import server/two_worlds
import ../samples { ann, ann_and_bo, ann_failed, entry, report }
import ./helpers { begin_message, deliver, one, pat, put_list, send, with_server }

with scenarios

test "every route needs a staff token" {
  with_server(() => {
    for stranger in [anonymous(), anonymous().with_header("authorization", "Bearer guess")] {
      expect stranger.put("/subscribers", "", :text).status() == 401
      expect stranger.delete("/suspensions/{ann}").status() == 401
      expect stranger.delete("/suspensions?address={ann}").status() == 401
      for path in ["/mailing-list", "/suspensions", "/reports", "/reports/1"] {
        expect stranger.get(path).status() == 401
      }

      for query in ["", "?address=ann", "?address={ann}"] {
        expect stranger.get("/history{query}").status() == 401
        expect stranger.get("/standing{query}").status() == 401
      }
    }
  })
}

// This calls every route that there is, including any that's added later.
test "without a token, no route tells who is listed or suspended" {
  two_worlds.run(with_server, worlds => {
    outsiders = [anonymous(), anonymous().with_header("authorization", "Bearer guess")]
    _ = worlds.secretly(owner: pat(), outsiders: outsiders, () => {
      _ = put_list(ann_and_bo)
      _ = deliver(ann_failed)
      pat().get("/suspensions")
    })

    worlds.also_get(["/suspensions/{ann}", "/history?address={ann}", "/standing?address={ann}"])
  })
}

test "no LMTP reply tells who is listed or suspended" {
  with_server(() => {
    if each(false, true) { _ = put_list(ann_and_bo) }
    if each(false, true) { _ = deliver(report([entry(ann, "failed", "5.2.1")])) }
    begin_message("mx", [one])
    [saved] = send("mx", "{ann_failed}.\r\n") else panic("one recipient gets one reply")
    id = pat().get("/reports").text_at("reports.0.id")
    expect saved == "250 2.0.0 <{one}> Saved as report {id}"
    expect send("mx", "VRFY {ann}\r\nMAIL FROM:<{ann}>\r\nRCPT TO:<{ann}>\r\n") == [
      "252 2.0.0 Can't verify addresses, so try RCPT",
      "250 2.1.0 Sender OK",
      "550 5.1.1 No such bounce mailbox",
    ]
  })
}
