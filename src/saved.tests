// These tests break each rule in `State.rules` on purpose, which the server never does.
import ./layout { Layout }
import ./protocol

// Returns the state of a server that has only ever heard this heartbeat.
fn state_after(request: Str) -> State {
  some(:heartbeat(heartbeat)) = protocol.parse(request) else panic("it isn't a heartbeat")
  zones = Map<Name, Name>.of_pairs([("lawn", "north")])
  var sender = Sender(), state = State {}
  sender.hear(heartbeat, Layout { zones, safety_devices: Set<Name>() })
  state.senders.put(heartbeat.sender, sender)
  state
}

fn is_allowed(before: State, after: State) -> Bool {
  var tx = saved_state.fake_tx("", Moment.epoch())
  saved_state.run_rules(before, after, edit tx)
  tx.broken_rule is none
}

test "a stamp can't go back or be forgotten" {
  before = state_after("control north 2 2")
  expect is_allowed(before, state_after("control north 3 0"))
  expect not is_allowed(before, state_after(each("control north 2 1", "control north 1 9")))
  expect not is_allowed(before, State {})
}

test "a veto can't end without a newer clear" {
  before = state_after("safety leak 1 1 lawn=veto")
  expect is_allowed(before, state_after("safety leak 1 2 lawn={each("veto", "clear")}"))
  expect not is_allowed(before, state_after(each("safety leak 1 1 lawn=clear", "safety leak 2 1")))
}
