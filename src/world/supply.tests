// The claims would also hold of a main that never opens. These show that it does.
import /src/testing/bench { reply_to, start }
import /src/testing/samples { layout_of }

fn east_layout(capacity: Int) -> Layout {
  layout_of("""
    \{"zones": \{"lawn": "north", "meadow": "south"}, "safety_devices": [],
     "mains": \{"east": \{"capacity": {capacity}, "turn_seconds": 15,
                        "flows": \{"lawn": 60, "meadow": 70}}}}
    """)
}

fn Supply.ask(edit self, second: Int, request: Str) -> Text {
  @wait_until(start + Duration.from_seconds(second))
  reply_to(request, heartbeat => {
    was_fresh = @hear(heartbeat)
    @save(:succeeded)
    @answer(heartbeat, was_fresh)
  })
}

test "an open from before a restart has run out when the next zone opens" {
  var supply = Supply(east_layout(100), start)
  expect supply.ask(10, "control north 1 1 lawn=open").ends_with("lawn=open")
  supply.restart()
  expect supply.server.opened_at.get("lawn") == start + 10s
  expect supply.ask(19, "control south 1 1 meadow=open").ends_with("meadow=closed:waiting")
  expect supply.ask(20, "control south 1 2 meadow=open").ends_with("meadow=open")
}

test "a lower capacity is kept from ten seconds after the restart that reads it" {
  var supply = Supply(east_layout(130), start)
  expect supply.ask(10, "control north 1 1 lawn=open").ends_with("lawn=open")
  expect supply.ask(10, "control south 1 1 meadow=open").ends_with("meadow=open")
  supply.restart_with(east_layout(100))
  expect supply.ask(20, "control north 1 2 lawn=open").ends_with("lawn=open")
  expect supply.ask(20, "control south 1 2 meadow=open").ends_with("meadow=closed:waiting")
}
