// Sends a drawn session to the real main without waiting for replies, split across reads in drawn
// places, and compares the replies and the saved bytes with a plain model's.
import sim
import server/scenarios { connect_to, write_bytes, write_bytes_until }
import ./helpers { one, pat, two, with_server }

with scenarios

table Mailbox | address: Str {
  one         | "one@mag.example"
  two         | "TWO@mag.example"
  unknown     | "ann@example.com"
}

table Line  | text: Str {
  empty     | ""
  dot       | "."
  dots      | "..x."
  bare_lf   | "x\n.\nQUIT\n."
  bare_cr   | "\r.\r"
  command   | "RSET"
  eight_bit | "é\u{0}"
}

type Lines = List<Line> where it.size <= 4

type Move =
  | lhlo
  | mail
  | rcpt(Mailbox)
  | data(Lines)
  | rset
  | longest_command
  | too_long_command
  | transaction(Mailbox, Mailbox, Lines)

type Moves = List<Move> where it.size <= 8

// A reply's beginning, and for a final reply, the message that its id has to name.
data Expected { start: Text, message: Text? = none }

type Model {
  input: Text = "",
  replies: List<Expected> = [Expected { start: "220" }],
  accepted: List<Mailbox>? = none,
}

fn Model.exchange(edit self, command: Str, reply: Str) {
  @input.add("{command}\r\n")
  @replies.push(Expected { start: reply })
}

fn Model.play(edit self, move: Move) {
  match move {
    :lhlo | :rset => {
      if move is :lhlo {
        @exchange("LHLO mx.example", "250 SIZE")
      } else {
        @exchange("RSET", "250")
      }

      @accepted = none
    }
    :mail => {
      @exchange("MAIL FROM:<>", if @accepted is none { "250" } else { "503" })
      if @accepted is none { @accepted = some([]) }
    }
    :rcpt(mailbox) => {
      code = if @accepted is none { "503" } else if mailbox is :unknown { "550" } else { "250" }
      @exchange("RCPT TO:<{mailbox.address}>", code)
      if code == "250" and edit @accepted is some(mailboxes) { mailboxes.push(mailbox) }
    }
    :data(lines) => @send_message(lines)
    :longest_command => @exchange("NOOP ".pad_end(1_000, 'x'), "250")
    :too_long_command => @exchange("NOOP ".pad_end(1_001, 'x') + "\nQUIT", "500")
    :transaction(first, second, lines) => {
      for part in [Move.mail, :rcpt(first), :rcpt(second), :data(lines)] { @play(part) }
    }
  }
}

fn Model.send_message(edit self, lines: [Line]) {
  mailboxes = copy @accepted else []
  if mailboxes.is_empty() { return @exchange("DATA", "503") }
  @exchange("DATA", "354")
  for line in lines {
    @input.add(if line.text.starts_with(".") { ".{line.text}\r\n" } else { "{line.text}\r\n" })
  }

  @input.add(".\r\n")
  message = lines.map(line => "{line.text}\r\n").join("")
  for mailbox in mailboxes {
    @replies.push(Expected { start: "250 2.0.0 <{mailbox.address}> Saved as report ", message })
  }

  @accepted = none
}

// Sends the input on a new connection, pausing at each position that the function picks. Returns
// the last line of each reply.
fn replies_to(input: [u8], pauses_at: fn(Int) -> Bool) -> List<Text> {
  connect_to("mx", 2424)
  var output = List<u8>(), start = 0
  for end in 1..input.size {
    if not pauses_at(end) { continue }
    output.extend(write_bytes("mx", input[start..end], 200ms).bytes())
    start = end
  }

  last = write_bytes_until("mx", input[start..], 1m, _ => false)
  expect last.is_closed()
  output.extend(last.bytes())
  output.utf8_lossy().lines().filter(line => not line.starts_with("250-")).map(line => Text(line))
}

fn check_session(moves: [Move], pauses_at: fn([u8], Int) -> Bool) {
  var model = Model {}
  model.play(:lhlo)
  for move in moves { model.play(move) }
  model.exchange("QUIT", "221")

  with_server(() => {
    replies = replies_to(model.input, at => pauses_at(model.input, at))
    expect replies.size == model.replies.size
    for i, expected in model.replies {
      expect replies[i].starts_with(expected.start)
      if expected.message is some(message) {
        expect pat().get("/reports/{replies[i].trim_prefix(expected.start)}").bytes() == message
      }
    }

    // The same bytes get the same ids, so the replies are equal and nothing more is saved.
    expect replies_to(model.input, _ => false) == replies
    messages = Set.of(model.replies.filter_map(expected => expected.message))
    expect pat().get("/reports").int_at("reports.size") == messages.size
  })
}

fn is_beside_line_ending(input: [u8], at: Int) -> Bool {
  input[at - 1] is '\r' | '\n' | '.' or input[at] is '\r' | '\n'
}

test "however a session is split, it gets the same replies and saves the same bytes" (
  moves: Moves,
) {
  check_session(
    moves,
    (input, at) => Sim.below(if is_beside_line_ending(input, at) { 3 } else { 50 }) == 0,
  )
}

test "a session with every move, sent a byte at a time, gets the model's replies and saves its bytes" {
  check_session(
    [
      :rcpt(:one),
      :transaction(:two, :unknown, [:dot, :bare_lf, :empty, :dots]),
      :data([]),
      :mail,
      :rcpt(:one),
      :longest_command,
      :too_long_command,
      :transaction(:two, :one, [:bare_cr, :command, :eight_bit]),
      :mail,
      :rcpt(:two),
      :rset,
      :transaction(:one, :one, []),
      :lhlo,
    ],
    (_, _) => true,
  )
}
