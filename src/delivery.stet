// Saves a message that has arrived, and answers for each of its recipients.
import semaphore
import server/rules
import server/saved_state
import ./session { Envelope }
import ./state { database, Arrival, State }

pub type SaveResult = saved(report_id: Text) | too_large | not_saved
pub data FinalReply { recipient: Text, save_result: SaveResult }

// Reading and saving a report can take over ten times its size in memory, so large ones take turns.
const large_size = 1 << 20
pub shared port Turns = semaphore.Semaphore

// A message is none if it was too large to keep.
pub fn deliver(envelope: Envelope, message: List<u8>?) -> List<FinalReply> {
  // Each recipient gets one reply, in order.
  claim result.map(reply => reply.recipient) == envelope.recipients

  // Nobody is told that a report is saved unless this message was put in the State under that id,
  // and the store has confirmed the change.
  claim every reply in result {
    if reply.save_result is :saved(id) {
      message is some(bytes) and was_received(id, bytes) and was_confirmed(id)
    }
  }

  // The store is asked to save every message that isn't too large, and if it does, all are told so.
  claim if message is not none { saved_state.Database<State>.change<Text> called }
  claim every reply in result {
    (reply.save_result is :too_large) == (message is none)
      and (reply.save_result is :saved(_)) == (saved_state.Database<State>.change<Text> returned _)
  }

  save_result: SaveResult = if message is some(bytes) {
    save_in_turn(envelope, bytes)
  } else {
    :too_large
  }

  envelope.recipients.map(recipient => FinalReply { recipient, save_result })
}

spec fn was_received(id: Text, bytes: [u8]) -> Bool {
  any State.receive(state, _, _, _) returned saved_id {
    saved_id == id and state.has_saved(id, bytes)
  }
}

spec fn was_confirmed(id: Text) -> Bool {
  any saved_state.Database<State>.change<Text>(_, _) returned saved_id { saved_id == id }
}

// If the wait is canceled, as by a shutdown, the store decides what becomes of the message.
fn save_in_turn(envelope: Envelope, message: [u8]) -> SaveResult {
  if message.size < large_size { return save(envelope, message) }
  semaphore.with_permit(Turns, () => save(envelope, message)) catch _ { save(envelope, message) }
}

// One change saves the report for all of its recipients, and returns once that's on disk.
fn save(envelope: Envelope, message: [u8]) -> SaveResult {
  arrival = Arrival(envelope, message)
  id = database.change(rules.no_caller(), (state, tx) => {
    // The State that this change hands to the store has the message.
    claim state.has_saved(result, arrival.message)

    state.receive(tx.new_id(), tx.now, arrival)
  }) catch e {
    Log.line("can't save a report: {e}")
    return :not_saved
  }

  :saved(id)
}

pub fn FinalReply.line(self) -> Text {
  claim result.starts_with("2") == (@save_result is :saved(_))

  // A report that wasn't saved is put off, and not refused, so the mail system sends it again.
  claim result.starts_with("4") == (@save_result is :not_saved)

  match @save_result {
    :saved(id) => "250 2.0.0 <{@recipient}> Saved as report {id}\r\n"
    :too_large => "552 5.3.4 <{@recipient}> Message too large\r\n"
    :not_saved => "451 4.3.0 <{@recipient}> Can't save the report, try again later\r\n"
  }
}
