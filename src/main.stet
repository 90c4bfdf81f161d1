// Reads the settings, opens the store and starts the two servers: LMTP for the mail system, and
// HTTP for staff.
import cli
import net
import semaphore
import system
import tasks
import server/auth
import server/config
import server/http
import server/listener
import server/rules
import server/saved_state
import server/saved_state_disk
import ./address { Address }
import ./delivery
import ./staff
import ./state { database }
import ./strict_queries { StrictQueries }
import ./talk

// Saves bounced reminders, and suspends mail to subscribers whose addresses have failed for good.
data Options is cli.Cli {
  listen: net.Address,  // where the mail system connects, by LMTP
  mailbox: List<Text>,  // a bounce mailbox to accept mail for (repeat it for each)
  staff: net.Address,   // where staff connect, by HTTP
  data: cli.File?,      // the folder that holds what's saved (data by default)
}

// The whole list is replaced in one change, so that a report never meets half of one.
const store_options = saved_state.Options { max_change_bytes: 512 << 20 }

fn parse_mailboxes(given: [Text]) -> List<Address> {
  if given.is_empty() {
    fail cli.invalid("bounce-sink", "--mailbox is needed at least once")
  }

  given.map(text => {
    Address.parse(text) else fail cli.invalid("bounce-sink", "--mailbox {text} isn't an address")
  })
}

// Gives each suspension that an earlier version saved its event. This has to end before either
// server starts. If it's cut short, the next start carries on from there.
fn begin_history() {
  for batch in database.state().unrecorded_suspensions().chunks(10_000) {
    database.change(rules.no_caller(), (state, _) => state.record_suspensions(batch))
  }
}

fn serve_lmtp(address: net.Address, mailboxes: [Address]) {
  has_listened = listener.serve(
    address.host,
    address.port,
    talk.options,
    port => Console.line("LMTP on {address.line_with_port(port)}"),
    connection => talk.handle_connection(edit connection, mailboxes),
    talk.send_goodbye,
  )
  if not has_listened { tasks.quit(1) }
}

fn serve_staff(address: net.Address, tokens: config.Tokens) {
  http.serve(
    address.host,
    address.port,
    http.Config {},
    request => auth.by_token(request.bearer(), tokens),
    http.json_errors,
    staff.add_routes,
    store: database.upkeep(),
    order: StrictQueries {},
  )
}

// The exit code is 2 for a bad setting, 3 if the data is in use, 4 if it's damaged, and 1 for any
// other failure.
fn main() {
  system.private_file_modes()  // so that this machine's other users can't read what it saves
  options = cli.read<Options>("bounce-sink")
  mailboxes = parse_mailboxes(options.mailbox)
  tokens = config.tokens_from_env("STAFF_TOKENS")
  data: Path = options.data?.path() else "data"
  with saved_state.Store = saved_state_disk.open_in(database, data, store_options),
      delivery.Turns = semaphore.Semaphore.new(1) {
    database.upkeep().run(begin_history)
    _ = tasks.all(
      () => serve_lmtp(options.listen, mailboxes),
      () => serve_staff(options.staff, tokens),
    )
  }
}
