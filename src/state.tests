// What the tests of the parts in state/ share.
import ./samples

const ann = Address(samples.ann)
const bo = Address(samples.bo)
const stranger = Address("stranger@example.com")
const envelope = Envelope { sender: "", recipients: ["one@mag.example"] }

fn state_with_list() -> State {
  var state = State {}
  state.replace_subscribers(Set.of([ann, bo]))
  state
}
