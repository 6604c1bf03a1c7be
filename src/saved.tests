// These tests break each rule in `State.rules` on purpose, which the server never does.
import ./testing/bench { heartbeat_of }
import ./testing/samples { sample_layout }

// Returns the state of a server that has only ever heard these heartbeats, one on each line.
fn state_after(requests: Str) -> State {
  var state = State {}
  for request in requests.lines() {
    heartbeat = heartbeat_of(request)
    var sender = state.senders.get(heartbeat.sender) else Sender()
    sender.hear(heartbeat, sample_layout(), false)
    state.senders.put(heartbeat.sender, sender)
  }

  state
}

fn is_allowed(before: State, after: State) -> Bool {
  var tx = saved_state.fake_tx("", Moment.epoch())
  saved_state.run_rules(before, after, edit tx)
  tx.broken_rule is none
}

test "a stamp can't go back or be forgotten" {
  before = state_after("control north 2 2")
  expect is_allowed(before, state_after("control north 3 0"))
  expect not is_allowed(before, state_after(each("control north 2 1", "control north 1 9")))
  expect not is_allowed(before, State {})
}

test "a veto can't end without a newer clear" {
  before = state_after("safety leak 1 1 lawn=veto")
  expect is_allowed(before, state_after("safety leak 1 2 lawn={each("veto", "clear")}"))
  expect not is_allowed(before, state_after(each("safety leak 1 1 lawn=clear", "safety leak 2 1")))
}

test "a standing veto's stamp can't go back" {
  before = state_after("safety leak 1 5 lawn=veto")
  expect is_allowed(before, state_after("safety leak 1 5 lawn=veto\nsafety leak 2 0"))
  expect not is_allowed(before, state_after("safety leak 1 4 lawn=veto\nsafety leak 2 0"))
}

test "a clear may be forgotten, but can't go back or give way to an older veto" {
  before = state_after("safety leak 1 5 lawn=clear")
  fair = each("1 5", "1 5 lawn=clear", "1 5 lawn=veto", "1 6 lawn=clear", "1 6 lawn=veto")
  expect is_allowed(before, state_after("safety leak {fair}\nsafety leak 2 0"))
  unfair = each("1 4 lawn=clear", "1 4 lawn=veto")
  expect not is_allowed(before, state_after("safety leak {unfair}\nsafety leak 2 0"))
}

test "saving an older record of a sender loses nothing from either" {
  var state = state_after("safety leak 1 3 lawn=veto\nsafety leak 2 0")
  older = state_after("safety leak 1 2 lawn=clear roses=veto")
  state.put_senders(older.all_senders(), sample_layout())
  both = "safety leak 1 2 lawn=clear roses=veto\nsafety leak 1 3 lawn=veto\nsafety leak 2 0"
  expect state.senders.get("leak") == state_after(both).senders.get("leak")
}

test "a save only forgets a clear once its device has left, and never forgets a veto" {
  var state = state_after("safety leak 1 1 lawn=veto roses=clear")
  blank = state_after("safety leak 1 1").all_senders()
  state.put_senders(blank, sample_layout())
  expect state.all_senders() == state_after("safety leak 1 1 lawn=veto roses=clear").all_senders()
  state.put_senders(blank, Layout { ..sample_layout(), safety_devices: Set<Name>() })
  expect state.all_senders() == state_after("safety leak 1 1 lawn=veto").all_senders()
}
