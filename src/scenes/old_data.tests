// Opening data that was saved before there was a history.
import server/scenarios { power_loss, run_command, start }
import ../main
import ../samples { all_three, alumnus, ann, cy }
import ./earlier_version
import ./helpers {
  clear_out, deliver, far_future, history, lift, mailing_list, server_settings, standing, SeenEvent,
}

with scenarios

fn either_version() -> u8 {
  if Env.args() != ["earlier"] { return main.main() }
  earlier_version.save_report() catch _ { return 1 }
  0
}

// The server isn't running yet when the scenario begins.
fn with_old_data(scenario: fn()) {
  scenarios.run(
    either_version,
    autostart: false,
    settings: server_settings.map(setting => setting[..]),
    () => {
      expect run_command("earlier").exit_code == 0
      scenario()
    },
  )
}

fn old_event(address: Str) -> SeenEvent {
  SeenEvent {
    at: standing(address).text_at("suspension.since"),
    outcome: "suspended",
    address,
    action: "failed",
    status: "5.1.1",
    report: earlier_version.report_id,
  }
}

test "each old suspension shows as one event, which stays after it's lifted" {
  with_old_data(() => {
    start([])
    old_events = [old_event(cy), old_event(ann)]
    expect history() == old_events and mailing_list() == "{alumnus}\n"
    start([])
    expect history() == old_events
    expect deliver(earlier_version.message) == earlier_version.report_id
    expect history() == old_events

    expect lift(ann).status() == 204
    events = history()
    expect events[0].outcome == "lifted" and events[0].address == ann and events[1..] == old_events
    start([])
    expect history() == events
  })
}

test "an old suspension for someone else's failure stays, and once lifted it doesn't come back" {
  with_old_data(() => {
    start([])
    expect standing(ann).text_at("suspension.status") == "5.1.1"
    expect history("address={ann}") == [old_event(ann)]
    expect lift(ann).status() == 204
    expect deliver(earlier_version.message) == earlier_version.report_id
    expect mailing_list() == "{ann}\n{alumnus}\n"
  })
}

test "an old report can be removed once its suspensions are lifted" {
  with_old_data(() => {
    start([])
    for (address, removed) in [(ann, 0), (cy, 1)] {
      expect lift(address).status() == 204
      expect clear_out(far_future).int_at("removed") == removed
    }

    _ = deliver(earlier_version.message)
    expect mailing_list() == all_three
  })
}

test "whatever fails as old data is first opened, each suspension gets just one event" {
  set_time_limit(120s)
  with_old_data(() => {
    simulate(() => start([]))
    power_loss()
    start([])
    expect history() == [old_event(cy), old_event(ann)]
  })
}
