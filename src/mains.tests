// These tests run the real main on a park whose zones share a water main.
import tasks
import server/scenarios { checkpoint, set_disk_fault, wait }
import ./testing/samples { east_park, two_mains_park }
import ./testing/scene {
  Stop, expect_refusal, restart_after, send, send_as_batch, wait_until, with_park,
}

with scenarios

// Runs a scene from when the main can first open.
fn with_east(scenario: fn()) {
  with_park(east_park, () => {
    wait(10s)
    scenario()
  })
}

test "three zones share a main, through vetoes, turns, silence and a restart" {
  with_park(east_park, () => {
    ready = checkpoint()

    // Only a main waits after a start.
    wait_until(ready, 4s)
    expect send("control north 1 1 lawn=open")
      == "valves north 1 1 10000 lawn=closed:waiting roses=closed:idle"
    expect send("control south 1 1 meadow=open orchard=open")
      == "valves south 1 1 10000 meadow=closed:waiting orchard=open"
    expect send("status main east") == "main east 0 100 lawn=closed:waiting meadow=closed:waiting"

    // Nobody jumps the line, even a zone that would fit.
    wait_until(ready, 11s)
    expect send("status main east") == "main east 0 100 lawn=open meadow=closed:waiting"
    expect send("control south 1 2 meadow=open")
      == "valves south 1 2 10000 meadow=closed:waiting orchard=closed:idle"
    expect send("control north 1 2 lawn=open roses=open")
      == "valves north 1 2 10000 lawn=open roses=closed:waiting"
    expect send("status main east")
      == "main east 60 100 lawn=open meadow=closed:waiting roses=closed:waiting"

    // A vetoed zone's flow stays reserved, and then the main fills exactly.
    wait_until(ready, 13s)
    expect send("safety leak 1 1 lawn=veto") == "noted leak 1 1 lawn=veto"
    wait_until(ready, 19s)
    expect send("control north 1 3 lawn=open roses=open")
      == "valves north 1 3 10000 lawn=closed:vetoed roses=closed:waiting"
    expect send("control south 1 3 meadow=open")
      == "valves south 1 3 10000 meadow=closed:waiting orchard=closed:idle"
    wait_until(ready, 22s)
    expect send("control north 1 4 lawn=open roses=open")
      == "valves north 1 4 10000 lawn=closed:vetoed roses=open"
    expect send("control south 1 4 meadow=open")
      == "valves south 1 4 10000 meadow=open orchard=closed:idle"

    // A cleared zone joins at the back. A stale heartbeat and a new epoch cost no place.
    wait_until(ready, 23s)
    expect send("safety leak 1 2 lawn=clear") == "noted leak 1 2 lawn=clear"
    expect send("control south 1 3 meadow=closed") == "stale south 1 3 1 4"
    wait_until(ready, 30s)
    expect send("control south 2 1 meadow=open")
      == "valves south 2 1 10000 meadow=open orchard=closed:idle"
    expect send("control north 1 5 lawn=open roses=open")
      == "valves north 1 5 10000 lawn=closed:waiting roses=open"
    expect send("status main east")
      == "main east 100 100 meadow=open roses=open lawn=closed:waiting"

    // Turns end.
    wait_until(ready, 38s)
    expect send("control south 2 2 meadow=open")
      == "valves south 2 2 10000 meadow=closed:waiting orchard=closed:idle"
    expect send("control north 1 6 lawn=open roses=open")
      == "valves north 1 6 10000 lawn=closed:waiting roses=closed:waiting"
    wait_until(ready, 42s)
    expect send("control north 1 7 lawn=open roses=open")
      == "valves north 1 7 10000 lawn=open roses=closed:waiting"
    expect send("status main east")
      == "main east 60 100 lawn=open meadow=closed:waiting roses=closed:waiting"

    // A quiet controller's zone loses its place, and a turn that nobody waits for runs on.
    wait_until(ready, 50s)
    expect send("control south 2 3 meadow=open")
      == "valves south 2 3 10000 meadow=closed:waiting orchard=closed:idle"
    expect send("control north 1 8 lawn=open roses=open")
      == "valves north 1 8 10000 lawn=open roses=open"
    expect send("status main east") == "main east 90 100 lawn=open roses=open meadow=closed:waiting"
    expect send("control south 2 4")
      == "valves south 2 4 10000 meadow=closed:idle orchard=closed:idle"
    wait_until(ready, 58s)
    expect send("control north 1 9 lawn=open roses=open")
      == "valves north 1 9 10000 lawn=open roses=open"
    expect send("status main east") == "main east 90 100 roses=open lawn=open"

    // A restart empties the line, and a tie goes by the order of the zones.
    restart_after(each(Stop.all))
    expect send("status main east") == "main east 0 100"
    expect send("control south 2 5 meadow=open")
      == "valves south 2 5 10000 meadow=closed:waiting orchard=closed:idle"
    expect send("control north 1 10 roses=open lawn=open")
      == "valves north 1 10 10000 lawn=closed:waiting roses=closed:waiting"
    expect send("status main east")
      == "main east 0 100 meadow=closed:waiting lawn=closed:waiting roses=closed:waiting"
    expect send("status main west") == "error unknown-main"
    expect send("status main") == "error malformed"
  })
}

// ## The line

test "after any restart, a zone on a main waits ten seconds, and no other zone does" {
  with_east(() => {
    expect send("control north 1 1 lawn=open").contains("lawn=open")
    restart_after(each(Stop.all))
    wait(9s)
    expect send("control south 1 1 meadow=open orchard=open")
      == "valves south 1 1 10000 meadow=closed:waiting orchard=open"
    wait(1s)
    expect send("control south 1 2 meadow=open").contains("meadow=open")
  })
}

test "a zone's flow stays reserved for ten seconds, whatever happens to it" {
  with_east(() => {
    expect send("control north 1 1 lawn=open").contains("lawn=open")
    _ = send(each("control north 1 2", "control north 2 0", "safety leak 1 1 lawn=veto", "status"))
    wait(9s)
    expect send("control south 1 1 meadow=open").contains("meadow=closed:waiting")
    wait(1s)
    expect send("control south 1 2 meadow=open").contains("meadow=open")
  })
}

test "a veto in a stale or malformed heartbeat lets the next zone open" {
  with_east(() => {
    _ = send("safety leak 5 40")
    _ = send("control north 1 1 lawn=open")
    _ = send("control south 1 1 meadow=open")
    expect send("control north 1 2 lawn=open roses=open").ends_with("roses=closed:waiting")
    _ = send(each("safety leak 1 1 meadow=veto", "safety leak 6 1 meadow=veto ?"))
    expect send("control north 1 3 lawn=open roses=open").ends_with("lawn=open roses=open")
  })
}

test "while the disk fails, zones keep their places, and that's the reason that's given" {
  with_east(() => {
    _ = send("control south 1 0 meadow=open")
    _ = send("control north 1 0 lawn=open")
    set_disk_fault(:full)
    for number in 1..=3 {
      wait(4s)
      expect send("control north 1 {number} lawn=open").contains("lawn=closed:unsaved")
      expect send("control south 1 {number} meadow=open").contains("meadow=closed:unsaved")
    }

    expect send("status main east") == "main east 0 100 meadow=closed:unsaved lawn=closed:unsaved"
    set_disk_fault(:ok)
    expect send("control north 1 4 lawn=open").contains("lawn=closed:waiting")
    expect send("control south 1 4 meadow=open").contains("meadow=open")
  })
}

// ## Turns

// Both controllers ask every four seconds. This lists the zone that's answered `open` each time.
fn take_turns(numbers: [Int], north_asks: Str = "lawn=open") -> Text {
  opened = numbers.map(number => {
    replies =
      send("control north 1 {number} {north_asks}") + send("control south 1 {number} meadow=open")
    wait(4s)
    ["lawn", "meadow"].filter(zone => replies.contains("{zone}=open")).join("+")
  })

  opened.join(",")
}

test "two controllers that never stop asking take turns, with a gap between" {
  with_east(() => {
    expect take_turns(List.filled_by(13, i => i))
      == "lawn,lawn,lawn,lawn,,,meadow,meadow,meadow,meadow,,,lawn"
  })
}

test "a zone that nobody waits for stays open, turn after turn" {
  with_east(() => {
    for number in 0..12 {
      expect send("control north 1 {number} lawn=open roses=open").ends_with("lawn=open roses=open")
      wait(4s)
    }
  })
}

test "a turn that has begun runs on while the disk fails, and one that hasn't isn't used up" {
  with_east(() => {
    has_begun = each(false, true)
    if has_begun { expect take_turns([0]) == "lawn" }
    set_disk_fault(:full)
    expect take_turns([1, 2, 3, 4, 5]) == ",,,,"
    set_disk_fault(:ok)
    expect take_turns([6]) == if has_begun { "meadow" } else { "lawn" }
  })
}

// ## The status

test "asking for the status reserves nothing, and begins or ends no turn" {
  with_park(east_park, () => {
    wait(9s)
    expect send("control north 1 1 lawn=open").contains("lawn=closed:waiting")
    wait(1s)
    for _ in 0..2 {
      expect send("status zones").starts_with("zones lawn=open ")
      expect send("status main east") == "main east 0 100 lawn=open"
    }

    // The turn begins here, eight seconds after the status first showed the lawn as open.
    wait(8s)
    for number in 2..=3 {
      expect send("control north 1 {number} lawn=open").contains("lawn=open")
      _ = send("control south 1 {number} meadow=open")
      wait(8s)
    }

    expect send("status main east") == "main east 60 100 lawn=open meadow=closed:waiting"
    expect send("control north 1 4 lawn=open").contains("lawn=closed:waiting")
    expect send("status main east") == "main east 60 100 meadow=closed:waiting lawn=closed:waiting"
  })
}

test "the status of a main takes exactly one good name" {
  with_east(() => {
    expect send(each("status main East", "status main east east")) == "error malformed"
  })
}

// ## Hurrying

test "staff hurry zones, through the wait after a start, turns, a veto and a restart" {
  with_park(east_park, () => {
    ready = checkpoint()

    // A zone moves to the front, and still waits after a start.
    wait_until(ready, 4s)
    expect send("control north 1 1 lawn=open roses=open")
      == "valves north 1 1 10000 lawn=closed:waiting roses=closed:waiting"
    expect send("control south 1 1 meadow=open orchard=open")
      == "valves south 1 1 10000 meadow=closed:waiting orchard=open"
    roses_first = "main east 0 100 roses=closed:waiting lawn=closed:waiting meadow=closed:waiting"
    expect send("hurry roses") == roses_first
    expect send("hurry roses") == roses_first

    // Refusals change nothing.
    expect send("hurry orchard") == "error not-in-line"
    expect send("hurry pond") == "error unknown-zone"
    expect send("hurry") == "error malformed"
    expect send("hurry Meadow") == "error malformed"
    expect send("hurry meadow lawn") == "error malformed"
    expect send("status main east") == roses_first

    // The zone that was hurried last goes first, and gets water at its next heartbeat.
    wait_until(ready, 11s)
    expect send("hurry meadow") == "main east 0 100 meadow=open roses=open lawn=closed:waiting"
    expect send("control north 1 2 lawn=open roses=open")
      == "valves north 1 2 10000 lawn=closed:waiting roses=open"
    expect send("control south 1 2 meadow=open")
      == "valves south 1 2 10000 meadow=open orchard=closed:idle"

    // A hurried zone's turn is no longer than any other.
    wait_until(ready, 19s)
    expect send("control north 1 3 lawn=open roses=open")
      == "valves north 1 3 10000 lawn=closed:waiting roses=open"
    expect send("control south 1 3 meadow=open")
      == "valves south 1 3 10000 meadow=open orchard=closed:idle"
    expect send("hurry meadow") == "main east 100 100 meadow=open roses=open lawn=closed:waiting"
    wait_until(ready, 27s)
    expect send("control south 1 4 meadow=open")
      == "valves south 1 4 10000 meadow=closed:waiting orchard=closed:idle"
    expect send("status main east")
      == "main east 100 100 roses=open lawn=closed:waiting meadow=closed:waiting"

    // A vetoed zone can't be hurried, and the request isn't kept for later.
    expect send("safety leak 1 1 lawn=veto") == "noted leak 1 1 lawn=veto"
    expect send("hurry lawn") == "error not-in-line"
    expect send("safety leak 1 2 lawn=clear") == "noted leak 1 2 lawn=clear"
    expect send("status main east")
      == "main east 100 100 roses=open meadow=open lawn=closed:waiting"

    // A restart forgets it all.
    restart_after(each(Stop.all))
    expect send("hurry meadow") == "error not-in-line"
    expect send("control north 1 4 lawn=open roses=open")
      == "valves north 1 4 10000 lawn=closed:waiting roses=closed:waiting"
    expect send("control south 1 5 meadow=open")
      == "valves south 1 5 10000 meadow=closed:waiting orchard=closed:idle"
    expect send("status main east")
      == "main east 0 100 lawn=closed:waiting roses=closed:waiting meadow=closed:waiting"
  })
}

test "a hurried zone passes one in its turn if the main can carry both" {
  with_east(() => {
    _ = send("control north 1 1 lawn=open")
    _ = send("control south 1 1 meadow=open")
    _ = send("control north 1 2 lawn=open roses=open")
    expect send("hurry roses") == "main east 60 100 roses=open lawn=open meadow=closed:waiting"

    // A zone whose turn has begun stays where it is.
    expect send("hurry lawn") == "main east 60 100 roses=open lawn=open meadow=closed:waiting"
  })
}

// Here no two zones fit at once. The lawn's turn has begun, and the roses are next.
fn with_lawn_running(scenario: fn()) {
  with_park(east_park.replace(`"roses": 30`, `"roses": 50`), () => {
    wait(10s)
    expect send("control north 1 0 lawn=open roses=open")
      .ends_with("lawn=open roses=closed:waiting")
    _ = send("control south 1 0 meadow=open")
    scenario()
  })
}

test "a hurried zone that would cut off one in its turn goes right behind it, and is next" {
  with_lawn_running(() => {
    expect send("hurry meadow")
      == "main east 60 100 lawn=open meadow=closed:waiting roses=closed:waiting"
    expect send("hurry roses")
      == "main east 60 100 lawn=open roses=closed:waiting meadow=closed:waiting"
    _ = send("hurry meadow")
    expect take_turns([1, 2, 3, 4, 5, 6, 7], "lawn=open roses=open")
      == "lawn,lawn,lawn,lawn,,,meadow"
  })
}

test "a zone can be hurried while the disk fails, and a turn that has begun is still kept" {
  with_lawn_running(() => {
    set_disk_fault(:full)
    expect take_turns([1, 2, 3], "lawn=open roses=open") == ",,"
    expect send("hurry meadow")
      == "main east 0 100 lawn=closed:unsaved meadow=closed:unsaved roses=closed:unsaved"
    set_disk_fault(:ok)
    expect take_turns([4], "lawn=open roses=open") == "lawn"
  })
}

test "a zone that its controller isn't asking for can't be hurried" {
  with_east(() => {
    _ = send("control north 1 1 lawn=open")
    if each(false, true) { wait(10s) } else { _ = send("control north 1 2 lawn=closed") }
    expect send("hurry {each("lawn", "roses", "meadow")}") == "error not-in-line"
  })
}

test "a hurried zone that loses its place joins at the back again" {
  with_lawn_running(() => {
    _ = send("hurry meadow")
    _ = send("control south 1 1 meadow=closed")
    _ = send("control south 1 2 meadow=open")
    expect send("status main east")
      == "main east 60 100 lawn=open roses=closed:waiting meadow=closed:waiting"
  })
}

test "a zone that has been passed three times isn't passed again until its turn has begun" {
  with_park(east_park, () => {
    ready = checkpoint()

    // The meadow is passed three times, and hurries that don't pass it don't count.
    wait_until(ready, 4s)
    expect send("control south 1 1 meadow=open")
      == "valves south 1 1 10000 meadow=closed:waiting orchard=closed:idle"
    expect send("control north 1 1 lawn=open roses=open")
      == "valves north 1 1 10000 lawn=closed:waiting roses=closed:waiting"
    lawn_first = "main east 0 100 lawn=closed:waiting roses=closed:waiting meadow=closed:waiting"
    expect send("hurry lawn")
      == "main east 0 100 lawn=closed:waiting meadow=closed:waiting roses=closed:waiting"
    expect send("hurry roses")
      == "main east 0 100 roses=closed:waiting lawn=closed:waiting meadow=closed:waiting"
    expect send("hurry lawn") == lawn_first
    expect send("control north 1 2 roses=open")
      == "valves north 1 2 10000 lawn=closed:idle roses=closed:waiting"
    expect send("control north 1 3 lawn=open roses=open")
      == "valves north 1 3 10000 lawn=closed:waiting roses=closed:waiting"
    expect send("hurry lawn") == lawn_first

    // It isn't passed a fourth time.
    expect send("control north 1 4") == "valves north 1 4 10000 lawn=closed:idle roses=closed:idle"
    expect send("control north 1 5 lawn=open roses=open")
      == "valves north 1 5 10000 lawn=closed:waiting roses=closed:waiting"
    expect send("hurry lawn")
      == "main east 0 100 meadow=closed:waiting lawn=closed:waiting roses=closed:waiting"
    expect send("hurry roses")
      == "main east 0 100 meadow=closed:waiting roses=closed:waiting lawn=closed:waiting"

    // Once its turn has begun, a zone that fits beside it may pass it.
    wait_until(ready, 11s)
    expect send("hurry roses") == "main east 0 100 meadow=open roses=open lawn=closed:waiting"
    expect send("control south 1 2 meadow=open")
      == "valves south 1 2 10000 meadow=open orchard=closed:idle"
    expect send("hurry roses") == "main east 70 100 roses=open meadow=open lawn=closed:waiting"
    expect send("hurry lawn") == "main east 70 100 roses=open meadow=open lawn=closed:waiting"
  })
}

test "losing its place resets a zone's count of passes, and being hurried doesn't" {
  with_park(two_mains_park, () => {
    lawn_first = "main east 0 100 lawn=closed:waiting meadow=closed:waiting"
    meadow_first = "main east 0 100 meadow=closed:waiting lawn=closed:waiting"
    expect send("control south 1 1 meadow=open")
      == "valves south 1 1 10000 meadow=closed:waiting orchard=closed:idle"
    expect send("control north 1 1 lawn=open")
      == "valves north 1 1 10000 lawn=closed:waiting roses=closed:idle"
    for _ in 0..3 {
      expect send("hurry lawn") == lawn_first
      expect send("hurry meadow") == meadow_first
    }

    expect send("hurry lawn") == meadow_first

    // The meadow loses its place, but the lawn has still been passed three times.
    expect send("safety leak 1 1 meadow=veto") == "noted leak 1 1 meadow=veto"
    expect send("safety leak 1 2 meadow=clear") == "noted leak 1 2 meadow=clear"
    expect send("hurry meadow") == lawn_first

    // The lawn loses its place, and can pass the meadow again.
    expect send("safety leak 1 3 lawn=veto") == "noted leak 1 3 lawn=veto"
    expect send("safety leak 1 4 lawn=clear") == "noted leak 1 4 lawn=clear"
    expect send("status main east") == meadow_first
    expect send("hurry lawn") == lawn_first
  })
}

test "only its own controller puts a zone in line, and a hurry names a zone, never a main" {
  with_park(two_mains_park, () => {
    expect send("control north 1 1 lawn=open meadow=open")
      == "valves north 1 1 10000 lawn=closed:waiting roses=closed:idle meadow=closed:unknown"
    expect send("hurry meadow") == "error not-in-line"
    expect send("hurry east") == "error unknown-zone"
    expect send("hurry lawn") == "main east 0 100 lawn=closed:waiting"
    expect send("status main lawn") == "main lawn 0 5"
  })
}

test "a zone gets its turn, though another is hurried after each of its heartbeats" {
  with_park(east_park, () => {
    ready = checkpoint()
    var has_opened = false
    for round in 0..50 {
      wait_until(ready, 2s * round)
      _ = send("control north 1 {round} lawn=open")
      _ = send("hurry lawn")
      if send("control south 1 {round} meadow=open").contains("meadow=open") { has_opened = true }
    }

    expect has_opened
  })
}

// ## Controllers at the same time

test "of two zones that ask at once and don't both fit, just one opens" {
  with_east(() => {
    requests = ["control north 1 1 lawn=open", "control south 1 1 meadow=open"]
    replies = simulate(only: [], () => tasks.map(requests, request => send(request)))
    expect replies.count(reply => reply.contains("=open")) == 1
    expect replies.count(reply => reply.contains("=closed:waiting")) == 1
  })
}

test "a heartbeat that's overtaken in its batch reserves nothing" {
  with_east(() => {
    _ = send_as_batch(["control north 1 1 lawn=open", "control north 1 2"])
    expect send("status main east") == "main east 0 100"
  })
}

test "a zone loses its place to a break that's over before the next reply" {
  with_east(() => {
    interruption: List<Str> = each(
      ["control north 1 2", "control north 1 3 lawn=open"],
      ["safety leak 1 1 lawn=veto", "safety leak 1 2 lawn=clear"],
    )
    first: List<Str> = ["control north 1 1 lawn=open", "control south 1 1 meadow=open"]
    expect send_as_batch(first + interruption)[1].contains("meadow=open")
    expect send("control north 1 4 lawn=open").contains("lawn=closed:waiting")
  })
}

test "a hurry that arrives with heartbeats only passes a zone that hasn't been answered yet" {
  with_east(() => {
    (lawn, meadow) = ("control north 1 1 lawn=open", "control south 1 1 meadow=open")
    is_in_time = each(false, true)
    _ = send_as_batch(
      if is_in_time { ["hurry meadow", lawn, meadow] } else { [lawn, "hurry meadow", meadow] }
    )
    expect send("status main east")
      == if is_in_time {
        "main east 70 100 meadow=open lawn=closed:waiting"
      } else {
        "main east 60 100 lawn=open meadow=closed:waiting"
      }
  })
}

// ## The park file

test "the server doesn't start with a bad main, and says what's wrong" {
  west = `"mains": {"west": {"capacity": 100, "turn_seconds": 15, "flows": {"lawn": 60}}, `
  (part, replacement, named) = each(
    (`"roses": 30`, `"roses": 30, "pond": 5`, "zone pond is on main east, but isn't in zones"),
    (`"mains": {`, west, "zone lawn is on two mains"),
    (`"meadow": 70`, `"meadow": 101`, "zone meadow has a flow above the capacity of main east"),
    (`"meadow": 70`, `"meadow": 1000001`, "zone meadow has a flow above the capacity of main east"),
    (`"meadow": 70`, `"meadow": 0`, "at least 1"),
    (`"meadow": 70`, `"meadow": 69.5`, "whole"),
    (`"meadow": 70`, `"meadow": 70, "meadow": 70`, "appears twice"),
    (`"turn_seconds": 15`, `"turn_seconds": 0`, "turn_seconds"),
    (`"turn_seconds": 15`, `"turn_seconds": 86401`, "turn_seconds"),
    (`"turn_seconds": 15,`, "", "turn_seconds"),
    (`"capacity": 100`, `"capacity": 1000001`, "capacity"),
    (`"capacity": 100,`, "", "capacity"),
    (`"mains": {`, `"mains": {"west": {"capacity": 1, "turn_seconds": 1}, `, "flows"),
    (`"east"`, `"East"`, "a-z"),
  )
  expect_refusal(east_park.replace(part, replacement), named)
}

test "the server starts with a main at any of the limits" {
  (part, replacement) = each(
    (`"meadow": 70`, `"meadow": 100`),
    (`"meadow": 70`, `"meadow": 1`),
    (`"capacity": 100`, `"capacity": 1000000`),
    (`"turn_seconds": 15`, `"turn_seconds": 1`),
    (`"turn_seconds": 15`, `"turn_seconds": 86400`),
    (`"mains": {`, `"mains": {"lawn": {"capacity": 1, "turn_seconds": 1, "flows": {}}, `),
  )
  with_park(east_park.replace(part, replacement), () => {
    expect send("control south 1 1 orchard=open")
      == "valves south 1 1 10000 meadow=closed:idle orchard=open"
  })
}
