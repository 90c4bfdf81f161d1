// Handles one LMTP connection.
import net
import server/listener { Connection }
import ./address { Address }
import ./commands { max_message_size }
import ./delivery
import ./replies { Reply }
import ./session { Envelope, Session, Step }

const server_name = "bounce-sink"
const max_command_size = 1_000  // RFC 5321, 4.5.3.1.4, asks for at least 510.

pub const options: listener.Options = listener.Options {
  // If a bare LF ended a line, text inside a bounce could end the message and be run as commands.
  crlf: true,
  idle_timeout: 5m,  // RFC 5321, 4.5.3.2.7
  request_read_timeout: 10m,
  shutdown_timeout: 9s,
  files_per_connection: 0,
  memory_per_connection: 4 * max_message_size,
}

pub fn handle_connection(edit connection: Connection, mailboxes: [Address]) {
  // A message is answered for the recipients that the session accepted.
  claim before take_message(_, envelope) {
    last Session.handle returned :receive_message(accepted) and accepted == envelope
  }

  claim never uses delivery.deliver except [take_message]

  // A command's reply is sent once, and nothing else is, before the next command is read.
  claim before Connection.send(_, bytes) {
    if last next_step returned :reply(reply) {
      bytes == reply.line().bytes and not are_commands_answered()
    }
  }

  claim before next_step(_, _, _) { are_commands_answered() }

  connection.send("220 {server_name} LMTP ready\r\n")
  var session = Session()
  loop {
    connection.mark_idle()  // A shutdown doesn't wait for a connection that is between commands.
    match next_step(edit connection, edit session, mailboxes) {
      :reply(reply) => connection.send(reply.line())
      :list_extensions => connection.send(extension_list())
      :receive_message(envelope) => take_message(edit connection, envelope)
      :close => return connection.send(Reply.goodbye.line())
    }
  }
}

spec fn are_commands_answered() -> Bool {
  after next_step(_, _, _) returned :reply(_) { Connection.send called }
}

fn next_step(edit connection: Connection, edit session: Session, mailboxes: [Address]) -> Step {
  // The session's answer is passed on as it is, and no recipient is accepted without it.
  claim every Session.handle(_, _, _) returned step { succeeds and step == result }
  claim if succeeds and result is :reply(:recipient_ok) { Session.handle called }

  line = read_or_skip_line(edit connection, max_command_size) else return :reply(:line_too_long)
  command = commands.parse(line) catch refusal { return :reply(refusal) }
  session.handle(command, mailboxes)
}

fn take_message(edit connection: Connection, envelope: Envelope) {
  // What's delivered is what was read.
  claim before delivery.deliver(given, message) {
    given == envelope and last read_message returned bytes and bytes == message
  }

  // The client is sent the 354, and then the final replies, once and in order, and nothing else.
  claim before Connection.send(_, bytes) {
    if Connection.send.calls.size == 0 {
      bytes == Reply.send_message.line().bytes
    } else {
      last delivery.deliver returned replies
        and bytes == replies.map(reply => reply.line()).join("").bytes
    }
  }

  claim if succeeds {
    Connection.send.calls.size == 2 and Connection.flush returned _
  }

  connection.send(Reply.send_message.line())
  message = read_message(edit connection, max_message_size)
  final_replies = delivery.deliver(envelope, message)
  connection.send(final_replies.map(reply => reply.line()).join(""))
  connection.flush()
}

fn extension_list() -> Text {
  "250-{server_name}\r\n250-PIPELINING\r\n250-ENHANCEDSTATUSCODES\r\n250-8BITMIME\r\n"
    + "250 SIZE {max_message_size}\r\n"
}

// Reads through the line that is a single dot, and removes the dot that the client put before any
// other line that began with one. Returns none if the message was too large.
fn read_message(edit connection: Connection, max_size: Int) -> List<u8>? {
  var message = List<u8>()
  loop {
    room = max_size - message.size
    line = read_or_skip_line(edit connection, room + ".".size) else break
    if line == "." { return message }
    text = line.strip_prefix(".") else line
    if text.size + "\r\n".size > room { break }
    message.extend(text)
    message.extend("\r\n")
  }

  while not (read_or_skip_line(edit connection, ".".size) is some(line) and line == ".") {}
  none
}

fn read_or_skip_line(edit connection: Connection, max_size: Int) -> List<u8>? {
  connection.read_line(max_size) catch :too_long {
    connection.skip_line()
    return none
  }
}

// The listener calls this whenever a connection ends without a QUIT.
pub fn send_goodbye(socket: net.Conn, reason: listener.EndReason) {
  reply: Reply = match reason {
    :full => :too_busy
    :draining => :shutting_down
    :idle => :timed_out
    :too_long | :stopped(_) | :closed | :aborted => return
  }

  _ = Net.write(socket, reply.line())
}
