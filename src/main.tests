// The settings. The other tests of the whole server are in scenes/, with a file for each subject.
import server/scenarios { run_command }
import ./scenes/helpers { one, token }

with scenarios

test "the server doesn't start without valid mailboxes" {
  scenarios.run(main, autostart: false, settings: ["STAFF_TOKENS=pat:{token}"], () => {
    for mailboxes in ["", "--mailbox {one} --mailbox bounces"] {
      ended = run_command("--listen 127.0.0.1:2424 --staff 127.0.0.1:8090 {mailboxes}")
      expect ended.exit_code == 2 and ended.stderr.contains("--mailbox")
    }
  })
}
