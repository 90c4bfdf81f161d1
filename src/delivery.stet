// Saves a message that has arrived, and answers for each of its recipients.
import server/rules
import ./session { Envelope }
import ./state { database, Arrival }

type Outcome = saved(report_id: Text) | too_large | not_saved

// Returns the final replies. A message is none if it was too large to keep.
pub fn deliver(envelope: Envelope, message: List<u8>?) -> List<Text> {
  outcome: Outcome = if message is some(bytes) { save(envelope, bytes) } else { :too_large }
  envelope.recipients.map(recipient => final_reply(recipient, outcome))
}

// One change saves the report for all of its recipients, and returns once that's on disk.
fn save(envelope: Envelope, message: [u8]) -> Outcome {
  arrival = Arrival(envelope, message)
  id = database.change(
    rules.no_caller(),
    (state, tx) => state.receive(tx.new_id(), tx.now, arrival),
  ) catch e {
    Log.line("can't save a report: {e}")
    return :not_saved
  }

  :saved(id)
}

fn final_reply(recipient: Str, outcome: Outcome) -> Text {
  match outcome {
    :saved(id) => "250 2.0.0 <{recipient}> Saved as report {id}\r\n"
    :too_large => "552 5.3.4 <{recipient}> Message too large\r\n"
    :not_saved => "451 4.3.0 <{recipient}> Can't save the report, try again later\r\n"
  }
}
