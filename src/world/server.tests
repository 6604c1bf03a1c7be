import /src/protocol

const now = MonotonicTime.distant_past()

fn sample_layout() -> Layout {
  Layout { zones: Map<Name, Name>.of_pairs([("lawn", "north")]), safety_devices: Set<Name>() }
}

fn Server.ask(edit self, request: Str, outcome: SaveOutcome) -> Text {
  some(:heartbeat(heartbeat)) = protocol.parse(request) else panic("it isn't a heartbeat")
  was_fresh = @hear(heartbeat, now)
  @save(outcome)
  protocol.answer_text(heartbeat, @answer(heartbeat, was_fresh, now)).trim_end()
}

test "a restart only forgets an epoch that didn't reach the disk, and that opened nothing" {
  outcome = each(SaveOutcome.all)
  var server = Server(sample_layout(), State(), now)
  expect server.ask("control north 2 1 lawn=open", outcome).ends_with("=open")
    == (outcome is :succeeded)

  server.restart(sample_layout(), now)
  expect server.ask("control north 1 9 lawn=open", :succeeded)
    == if outcome is :failed { "valves north 1 9 10000 lawn=open" } else { "stale north 1 9 2 1" }
}
