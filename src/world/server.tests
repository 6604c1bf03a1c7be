import /src/heartbeat { Stamp, Wish }
import /src/testing/bench { reply_to }
import /src/testing/samples { name_of, sample_layout }

const now = MonotonicTime.distant_past()

fn Server.ask(edit self, request: Str, outcome: SaveOutcome) -> Text {
  reply_to(request, heartbeat => {
    was_fresh = @hear(heartbeat, now)
    @save(outcome)
    @answer(heartbeat, was_fresh, now)
  })
}

test "a restart only forgets an epoch that didn't reach the disk, and that opened nothing" {
  outcome = each(SaveOutcome.all)
  var server = Server(sample_layout(), State(), now)
  expect server.ask("control south 2 1 meadow=open", outcome).ends_with("=open")
    == (outcome is :succeeded)

  server.restart(sample_layout(), now)
  expect server.ask("control south 1 9 meadow=open", :succeeded)
    == if outcome is :failed { "valves south 1 9 10000 meadow=open" } else { "stale south 1 9 2 1" }
}

fn names(kind: Str) -> List<Name> { List.filled_by(500, i => name_of("{kind}-{i}")) }

test "a large backlog takes two saves, and no zone opens until both have worked" {
  (zones, devices) = (names("zone"), names("device"))
  park_layout = Layout {
    zones: Map.of(zones, zone => (zone, zone)),
    safety_devices: Set.of(devices),
  }

  var server = Server(park_layout, State(), now)
  stamp = Stamp { epoch: 1, number: 1 }
  wishes = Map.of(zones[1..], zone => (zone, Wish.forbid))
  for sender in devices {
    _ = server.hear(Heartbeat { role: :safety, sender, stamp, wishes }, now)
  }

  expect server.ask("control zone-0 1 1 zone-0=open", :succeeded).ends_with("=closed:unsaved")
  expect server.ask("control zone-0 1 2 zone-0=open", :failed).ends_with("=closed:unsaved")
  expect server.ask("control zone-0 1 3 zone-0=open", :succeeded).ends_with("=open")
  server.restart(park_layout, now)
  expect devices.all(device => server.park.senders[device].vetoes("zone-499"))
}
