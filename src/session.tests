const one = "one@mag.example"
const two = "two@mag.example"

// Returns the step that follows the last of these commands.
fn last_step(given: [Command]) -> Step {
  mailboxes = [one, two].filter_map(mailbox => Address.parse(mailbox))
  var session = Session(), step = Step.close
  for command in given { step = session.handle(command, mailboxes) }
  step
}

test "commands have to come in order" {
  expect last_step([:mail("")]) == :reply(:needs_lhlo)
  expect last_step([:rset, :mail("")]) == :reply(:needs_lhlo)
  expect last_step([:lhlo, :rcpt(one)]) == :reply(:needs_mail)
  expect last_step([:lhlo, :data]) == :reply(:needs_mail)
  expect last_step([:lhlo, :mail(""), :mail("")]) == :reply(:nested_mail)
  expect last_step([:lhlo, :mail(""), :rcpt("ann@example.com"), :data]) == :reply(:needs_recipient)
}

test "the envelope has each accepted recipient in order, with repeats and without the refused" {
  step = last_step([
    :lhlo,
    :mail("mx"),
    :rcpt(two),
    :rcpt("ann@example.com"),
    :rcpt("postmaster"),
    :noop,
    :vrfy,
    :rcpt("ONE@mag.example"),
    :mail("other"),
    :rcpt(two),
    :data,
  ])
  expect step
    == :receive_message(Envelope { sender: "mx", recipients: [two, "ONE@mag.example", two] })
}

test "RSET, LHLO and DATA each end the transaction" {
  ending = each(Command.rset, Command.lhlo, Command.data)
  expect last_step([:lhlo, :mail(""), :rcpt(one), ending, :data]) == :reply(:needs_mail)
  expect last_step([:lhlo, :mail(""), :rcpt(one), ending, :mail(""), :rcpt(two), :data])
    == :receive_message(Envelope { sender: "", recipients: [two] })
}

test "a recipient over the limit is put off, and the others stay" {
  var given: List<Command> = [:lhlo, :mail("")]
  given.grow_by(1_001, :rcpt(one))
  expect last_step(given) == :reply(:too_many_recipients)
  given.push(:data)
  expect last_step(given) is :receive_message(envelope) and envelope.recipients.size == 1_000
}
