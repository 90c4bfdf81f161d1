// The list that staff supply.
import tasks
import server/scenarios { power_loss, start }
import ../samples { all_texts, ann, ann_and_bo, bo, entry, report }
import ./helpers {
  begin_message, deliver, end_message, history, lift, mailing_list, one, pat, put_list, standing,
  with_server,
}

with scenarios

test "a new list replaces the old one, and survives a power failure" {
  with_server(() => {
    expect put_list("ann@example.com\nbo@example.com\n").int_at("subscribers") == 2
    expect put_list("bo@example.com\n").int_at("subscribers") == 1
    power_loss()
    start([])
    expect mailing_list() == "bo@example.com\n"
  })
}

test "a list with a bad line is refused, and changes nothing" {
  with_server(() => {
    reply = put_list("ann@example.com\nbo\n")
    expect reply.status() == 400
    expect reply.text_at("error") == "line 2 isn't an e-mail address"
    expect mailing_list() == ""
  })
}

test "a list with no address in it is refused, and changes nothing" {
  with_server(() => {
    _ = put_list(ann_and_bo)
    reply = put_list(each("", "\n \r\n\t\n", "\u{FEFF}\r\n"))
    expect reply.status() == 400 and reply.text_at("error") == "the list has no address in it"
    expect mailing_list() == ann_and_bo
    start([])
    expect mailing_list() == ann_and_bo
    expect put_list(bo).body == `{"subscribers":1}`
  })
}

test "a report that arrives as the list is replaced sees one list or the other" {
  with_server(() => {
    _ = put_list(ann)
    begin_message("mx", [one])
    both_failed = report([entry(ann, "failed", "5.1.1"), entry(bo, "failed", "5.1.1")])
    _ = simulate(
      only: [],
      () => tasks.all(() => end_message("mx", both_failed), () => put_list(bo)),
    )
    expect pat().get("/reports").int_at("reports.0.suspended") == 1
  })
}

// ## Unusual addresses

test "an address keeps the quotes that its dots need" {
  with_server(() => {
    list = "\"taro..y\"@example.jp\n"
    _ = put_list(list)
    expect mailing_list() == list
  })
}

test "staff can lift the suspension of an address that looks like a path" {
  with_server(() => {
    address = "a/./b@example.jp"
    _ = put_list(address)
    _ = deliver(report([entry(address, "failed", "5.1.1")]))
    expect pat().delete("/suspensions").status() == 400
    expect lift(address).status() == 204
    expect mailing_list() == "{address}\n"
  })
}

// These have dots, slashes and spaces in every position, and one is as long as an address may be.
fn unusual_local_parts() -> List<Text> {
  [1, 2, 3].flat_map(size => all_texts(size, ["a", ".", "/", " ", "+"]))
    + [Text("a/./b"), "a/../b", "%2F?#&=", ".".pad_end(254 - `""@example.jp`.size, 'a')]
}

// Reads a local part as RFC 5321, 4.1.2 does. It's none unless it's quoted or is words and dots.
fn strict_local_part(address: Str) -> Text? {
  local = try address.strip_suffix("@example.jp")
  if local.strip_prefix("\"") is some(rest) { return Text(try rest.strip_suffix("\"")) }
  if local.contains(" ") or ".{local}.".contains("..") { none } else { Text(local) }
}

// Supplies those subscribers, and returns the mailing list's lines.
fn supply_unusual_addresses() -> List<Text> {
  list = unusual_local_parts().map(local => "\"{local}\"@example.jp\n").join("")
  expect put_list(list).status() == 200
  mailing_list().lines().map(line => Text(line))
}

test "the mailing list has each subscriber as a valid address, which their bounce then matches" {
  with_server(() => {
    mailed = supply_unusual_addresses()
    expect mailed.filter_map(line => strict_local_part(line)).sorted()
      == unusual_local_parts().sorted()

    _ = deliver(report(mailed.map(address => entry(address, "failed", "5.1.1"))))
    expect mailing_list() == ""
    page = pat().get("/suspensions")
    for i in 0..100 { expect page.text_at("suspensions.{i}.address") == mailed[i] }
  })
}

test "whoever can be suspended can be looked up" {
  with_server(() => {
    mailed = supply_unusual_addresses()
    _ = deliver(report(mailed.map(address => entry(address, "failed", "5.1.1"))))
    for address in mailed {
      expect standing(address).text_at("address") == address
      expect standing(address).text_at("suspension.address") == address
      [event] = history("address={address.percent_encode()}") else panic("each has one event")
      expect event.address == address
    }
  })
}

test "whoever can be suspended can be put back on the mailing list" {
  with_server(() => {
    mailed = supply_unusual_addresses()
    _ = deliver(report(mailed.map(address => entry(address, "failed", "5.1.1"))))
    for i, address in mailed {
      expect lift(address).status() == 204
      expect mailing_list() == mailed[..i + 1].map(line => "{line}\n").join("")
    }
  })
}
