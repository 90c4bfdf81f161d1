// Reads the settings, opens the store and starts the server.
import cli
import net
import system
import server/auth
import server/config
import server/http
import server/saved_state
import ./staff
import ./state { database }

// Saves bounced reminders, and suspends mail to subscribers whose addresses have failed for good.
data Options is cli.Cli {
  staff: net.Address,  // where staff connect, by HTTP
  data: cli.File?,     // the folder that holds what's saved (data by default)
}

fn serve_staff(address: net.Address, tokens: config.Tokens) {
  http.serve(
    address.host,
    address.port,
    http.Config {},
    request => auth.by_token(request.bearer(), tokens),
    http.json_errors,
    staff.add_routes,
    store: database.upkeep(),
  )
}

// The exit code is 2 for a bad setting, 3 if the data is in use, 4 if it's damaged, and 1 for any
// other failure.
fn main() {
  system.private_file_modes()  // so that this machine's other users can't read what it saves
  options = cli.read<Options>("bounce-sink")
  tokens = config.tokens_from_env("STAFF_TOKENS")
  data: Path = options.data?.path() else "data"
  with saved_state.Store = database.open_in(data) { serve_staff(options.staff, tokens) }
}
