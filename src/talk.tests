// Tries read_message by itself, with a limit that's small enough to reach.
import server/scenarios { close, write_bytes }
import ./samples { all_texts }

with scenarios

const limit = 6

// Answers each message with what it read.
fn echo_server() -> u8 {
  _ = listener.serve(
    "127.0.0.1",
    8090,
    options,
    _ => {},
    connection => {
      loop {
        connection.mark_idle()
        message = read_message(edit connection, limit)
        connection.send(answer(message))
      }
    },
    send_goodbye,
  )
  0
}

fn answer(message: List<u8>?) -> Text {
  if message is some(bytes) { "<{bytes.utf8_lossy()}>" } else { "<too large>" }
}

// RFC 5321, 4.5.2, applied to all of the input at once.
fn expected_answers(input: Str) -> Text {
  var answers = "", rest = "\r\n{input}"
  while rest.cut_text("\r\n.\r\n") is (sent, some(after)) {
    message = "{sent}\r\n".replace("\r\n.", "\r\n").trim_prefix("\r\n")
    answers.add(if message.size <= limit { "<{message}>" } else { "<too large>" })
    rest = "\r\n{after}"
  }

  answers
}

fn answers_to(pieces: [[u8]]) -> Text {
  var answers = ""
  for piece in pieces {
    answers.add(write_bytes("mx", piece, 200ms).bytes().utf8_lossy())
  }

  close("mx")
  answers
}

test "each short message is read the same way, whole or a byte at a time" {
  input = all_texts(each(0..=5), [".", "\r", "\n", "x"]).map(text => "{text}\r\n.\r\n").join("")
  scenarios.run(echo_server, () => {
    expect answers_to(input.bytes.chunks(each(1, input.size)).list()) == expected_answers(input)
  })
}

table Piece | text: Str {
  dot       | "."
  cr        | "\r"
  lf        | "\n"
  crlf      | "\r\n"
  letter    | "x"
  long_word | "xxxxxxxx"
  ending    | "\r\n.\r\n"
}

type Pieces = List<Piece> where it.size <= 24

test "a longer message is read the same way in reads of any size" (pieces: Pieces, read_size: u8) {
  input = pieces.map(piece => piece.text).join("") + "\r\n.\r\nok\r\n.\r\n"
  scenarios.run(echo_server, () => {
    expect answers_to(input.bytes.chunks(read_size % 16 + 1).list()) == expected_answers(input)
  })
}
