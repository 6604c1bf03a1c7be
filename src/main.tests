// These tests run the real main on a simulated network, disk and clock.
import tasks
import server/scenarios { checkpoint, move_clock, send_sigterm, set_disk_fault, wait, write_file }
import ./testing/samples { east_park, park_file, two_mains_park }
import ./testing/scene {
  Stop, expect_refusal, restart_after, restart_with, send, send_as_batch, wait_until, with_park,
  with_server,
}

with scenarios

// ## Valves

test "a controller is told what each of its valves should do" {
  with_server(() => {
    expect send("control north 1 1 lawn=open roses=closed")
      == "valves north 1 1 10000 lawn=open roses=closed:idle"
    expect send("control north 1 2 roses=open")
      == "valves north 1 2 10000 lawn=closed:idle roses=open"
  })
}

test "a controller can't open a zone that isn't its own" {
  with_server(() => {
    _ = send("control north 1 1 lawn=open")
    expect send("control south 1 1 lawn=open pond=open")
      == "valves south 1 1 10000 meadow=closed:idle lawn=closed:unknown pond=closed:unknown"
  })
}

// ## Vetoes

test "a zone stays closed until every veto on it is lifted" {
  with_server(() => {
    expect send("safety leak 1 1 lawn=veto") == "noted leak 1 1 lawn=veto"
    expect send("safety wind 1 1 lawn=veto roses=clear") == "noted wind 1 1 lawn=veto roses=clear"
    expect send("control north 1 1 lawn=open roses=open")
      == "valves north 1 1 10000 lawn=closed:vetoed roses=open"

    expect send("safety leak 1 2 lawn=clear") == "noted leak 1 2 lawn=clear"
    expect send("control north 1 2 lawn=open roses=open")
      == "valves north 1 2 10000 lawn=closed:vetoed roses=open"

    expect send("safety wind 1 2 lawn=clear") == "noted wind 1 2 lawn=clear"
    expect send("control north 1 3 lawn=open roses=open")
      == "valves north 1 3 10000 lawn=open roses=open"
  })
}

test "a device is told of a zone that doesn't exist, and of vetoes that it didn't repeat" {
  with_server(() => {
    expect send("safety leak 1 1 pond=veto lawn=veto") == "noted leak 1 1 pond=unknown lawn=veto"
    expect send("safety leak 2 0") == "noted leak 2 0 lawn=veto"
  })
}

test "a veto outlasts a restart, and a clear that it overtook can't lift it afterward" {
  with_server(() => {
    expect send("safety leak 1 1 meadow=veto") == "noted leak 1 1 meadow=veto"
    expect send("safety leak 1 3 meadow=veto") == "noted leak 1 3 meadow=veto"
    restart_after(each(Stop.all))
    expect send("safety leak 1 2 meadow=clear") == "stale leak 1 2 1 3"
    expect send("control south 1 1 meadow=open") == "valves south 1 1 10000 meadow=closed:vetoed"
  })
}

test "a replacement device with a lower epoch stops the water, once the old one is quiet" {
  with_server(() => {
    _ = send("safety leak 5 40 lawn=clear")
    wait(11s)
    expect send("safety leak 1 1 lawn=veto") == "stale leak 1 1 5 40"
    expect send("control north 1 1 lawn=open")
      == "valves north 1 1 10000 lawn=closed:vetoed roses=closed:idle"
  })
}

test "an old device's delayed clear lifts its replacement's veto for ten seconds" {
  with_park(two_mains_park, () => {
    ready = checkpoint()
    expect send("safety leak 5 1 orchard=clear") == "noted leak 5 1 orchard=clear"

    wait_until(ready, 11s)
    expect send("safety leak 1 1 orchard=veto") == "stale leak 1 1 5 1"
    expect send("status vetoes orchard") == "vetoes orchard leak"
    expect send("safety leak 5 2 orchard=clear") == "noted leak 5 2 orchard=clear"

    wait_until(ready, 19s)
    expect send("safety leak 1 2 orchard=veto") == "stale leak 1 2 5 2"
    expect send("status vetoes orchard") == "vetoes orchard"

    wait_until(ready, 23s)
    expect send("safety leak 1 3 orchard=veto") == "stale leak 1 3 5 2"
    expect send("status vetoes orchard") == "vetoes orchard leak"
  })
}

test "a veto beside a mistyped zone stops the water" {
  with_server(() => {
    expect send("safety wind 1 1 roses=veto Pond=veto") == "error malformed"
    expect send("control north 1 2 roses=open")
      == "valves north 1 2 10000 lawn=closed:idle roses=closed:vetoed"
  })
}

test "a stale or malformed heartbeat's veto is saved, and only a fresh clear lifts it" {
  with_server(() => {
    stop = each(Stop.all)

    // A live device's old veto is ignored.
    expect send("safety leak 5 40 lawn=clear") == "noted leak 5 40 lawn=clear"
    expect send("safety leak 1 1 lawn=veto") == "stale leak 1 1 5 40"
    expect send("control north 1 1 lawn=open")
      == "valves north 1 1 10000 lawn=open roses=closed:idle"

    // A quiet device's counts.
    wait(11s)
    since = checkpoint()
    expect send("safety leak 1 6 lawn=veto") == "stale leak 1 6 5 40"
    expect since.was_logged("veto on lawn placed by leak")
    expect send("control north 1 2 lawn=open")
      == "valves north 1 2 10000 lawn=closed:vetoed roses=closed:idle"
    expect send("status senders") == "senders north=live south=quiet leak=quiet wind=quiet"

    // Only a fresh clear lifts it.
    restart_after(stop)
    expect send("safety leak 1 7 lawn=clear") == "stale leak 1 7 5 40"
    expect send("safety leak 5 40 lawn=clear") == "stale leak 5 40 5 40"
    expect send("status vetoes lawn") == "vetoes lawn leak"
    expect send("safety leak 6 1 lawn=clear") == "noted leak 6 1 lawn=clear"
    expect send("control north 1 3 lawn=open")
      == "valves north 1 3 10000 lawn=open roses=closed:idle"

    // Every device is quiet after a restart.
    restart_after(stop)
    expect send("safety leak 1 6 lawn=veto") == "stale leak 1 6 6 1"
    expect send("status vetoes lawn") == "vetoes lawn leak"
    expect send("safety leak 6 2 lawn=clear") == "noted leak 6 2 lawn=clear"

    // A veto beside a bad word counts, and an older clear can't lift it.
    expect send("safety wind 1 5 Pond=veto roses=veto") == "error malformed"
    expect send("safety wind 1 4 roses=clear") == "stale wind 1 4 1 5"
    expect send("control north 1 4 roses=open")
      == "valves north 1 4 10000 lawn=closed:idle roses=closed:vetoed"

    // A clear beside a bad word doesn't.
    expect send("safety wind 1 6 roses=clear meadow=veto lawn=maybe") == "error malformed"
    expect send("status zones") == "zones lawn=closed:idle roses=closed:vetoed meadow=closed:vetoed"

    // These leave no trace.
    expect send("safety wind 9 9 roses=clear Pond=veto") == "error malformed"
    expect send("safety wind x 7 lawn=veto") == "error malformed"
    expect send("safety frost 1 1 lawn=veto Pond=veto") == "error malformed"
    expect send("control north 9 9 lawn=closed Pond=open") == "error malformed"
    expect send("safety wind 1 7 roses=clear") == "noted wind 1 7 roses=clear meadow=veto"
    expect send("control north 1 5 lawn=open roses=open")
      == "valves north 1 5 10000 lawn=open roses=open"

    // A veto counts after too many words.
    expect send("safety wind 1 8{" meadow=clear".repeat(500)} lawn=veto") == "error malformed"
    restart_after(stop)
    expect send("status zones")
      == "zones lawn=closed:vetoed roses=closed:quiet meadow=closed:vetoed"
  })
}

// ## Lifting a veto by hand

// Does what NOTES.md tells an operator to do about a dead device's veto.
fn lift_by_hand(device: Str, zone: Str) {
  reply = send("safety {device} 0 0")
  ["stale", _, _, _, epoch, number] = reply.words().list() else panic("the device has been heard")
  stamp = "{epoch} {(number.to_u64() else panic("it's a number")) + 1}"
  expect send("safety {device} {stamp} {zone}=clear") == "noted {device} {stamp} {zone}=clear"
}

test "a device that was taken for dead can veto when it comes back" {
  with_server(() => {
    _ = send("safety leak 1 1 meadow=veto")
    lift_by_hand("leak", "meadow")
    expect send("control south 1 1 meadow=open") == "valves south 1 1 10000 meadow=open"
    _ = send("safety leak 1 500 meadow=veto")
    expect send("control south 1 2 meadow=open") == "valves south 1 2 10000 meadow=closed:vetoed"
  })
}

// The operator can't know what the device has done while it wasn't heard.
test "after a veto is lifted by hand, any newer veto from its device counts" {
  with_server(() => {
    (epoch, number) = each((0, 0), (3, 7))
    _ = send("safety leak {epoch} {number} meadow=veto")
    lift_by_hand("leak", "meadow")
    if each(false, true) { restart_after(:power_loss) }
    expect send("control south 1 1 meadow=open") == "valves south 1 1 10000 meadow=open"

    restarts = each(0..=2)
    next_number = if restarts == 0 { number + 1 } else { 0 }
    lost_heartbeats = each(0, 1, 500)
    _ = send("safety leak {epoch + restarts} {next_number + lost_heartbeats} meadow=veto")
    expect send("control south 1 2 meadow=open") == "valves south 1 2 10000 meadow=closed:vetoed"
  })
}

// ## Epochs and numbers

test "a heartbeat is stale unless it's its sender's newest" {
  with_server(() => {
    expect send("control south 1 5") == "valves south 1 5 10000 meadow=closed:idle"
    expect send("control south 1 5") == "stale south 1 5 1 5"
    expect send("control south 1 4 meadow=open") == "stale south 1 4 1 5"
    expect send("control south 2 0") == "valves south 2 0 10000 meadow=closed:idle"
    expect send("control south 1 6 meadow=open") == "stale south 1 6 2 0"
    expect send("control north 0 0").starts_with("valves north 0 0 ")
  })
}

test "a superseded epoch is still stale after the server restarts" {
  with_server(() => {
    expect send("control south 2 1") == "valves south 2 1 10000 meadow=closed:idle"
    restart_after(each(Stop.all))
    expect send("control south 1 9 meadow=open") == "stale south 1 9 2 1"
    expect send("control south 2 1") == "stale south 2 1 2 1"
  })
}

test "the highest epoch and number lock a controller's name, and a new name frees its zones" {
  with_park(two_mains_park, () => {
    highest = "18446744073709551615 18446744073709551615"
    expect send("control south {highest}")
      == "valves south {highest} 10000 meadow=closed:idle orchard=closed:idle"
    restart_with(two_mains_park)
    expect send("control south 7 1 orchard=open") == "stale south 7 1 {highest}"
    restart_with(two_mains_park.replace("south", "west"))
    expect send("control west 1 1 orchard=open")
      == "valves west 1 1 10000 meadow=closed:idle orchard=open"
  })
}

// ## Status

test "the status says why each zone is closed, who vetoes it, and who has gone quiet" {
  with_server(() => {
    _ = send("safety wind 1 1 roses=veto")
    _ = send("safety leak 1 1 roses=veto")
    _ = send("control north 1 1 lawn=open roses=open")
    expect send("status zones") == "zones lawn=open roses=closed:vetoed meadow=closed:quiet"
    expect send("status senders") == "senders north=live south=quiet leak=live wind=live"
    expect send("status vetoes roses") == "vetoes roses leak wind"
    expect send("status vetoes lawn") == "vetoes lawn"
    expect send("status vetoes pond") == "error unknown-zone"
    expect send("status") == "error malformed"

    wait(10s)
    expect send("status zones") == "zones lawn=closed:quiet roses=closed:vetoed meadow=closed:quiet"
    expect send("status senders") == "senders north=quiet south=quiet leak=quiet wind=quiet"
  })
}

test "a veto is logged when it's placed and when it's lifted" {
  with_server(() => {
    since = checkpoint()
    for number, verdict in ["clear", "veto", "veto", "clear", "clear"] {
      _ = send("safety leak 1 {number} lawn={verdict}")
    }

    expect since.log_lines().filter(line => line.contains("veto"))
      == ["veto on lawn placed by leak", "veto on lawn lifted by leak"]
  })
}

test "after a restart, a zone waits for a fresh request" {
  with_server(() => {
    expect send("control south 1 1 meadow=open") == "valves south 1 1 10000 meadow=open"
    restart_after(each(Stop.all))
    expect send("control south 1 1 meadow=open") == "stale south 1 1 1 1"
    expect send("status zones").ends_with(" meadow=closed:quiet")
    expect send("control south 1 2 meadow=open") == "valves south 1 2 10000 meadow=open"
  })
}

test "changing the date neither closes a zone nor keeps it open" {
  with_server(() => {
    _ = send("control south 1 1 meadow=open")
    move_clock(each(-24h, 24h))
    expect send("status zones").ends_with(" meadow=open")
    wait(10s)
    expect send("status zones").ends_with(" meadow=closed:quiet")
  })
}

// ## Senders at the same time

test "a veto in a batch closes the zone for a request that came before it" {
  with_server(() => {
    expect send_as_batch(["control south 1 1 meadow=open", "safety leak 1 1 meadow=veto"])
      == ["valves south 1 1 10000 meadow=closed:vetoed", "noted leak 1 1 meadow=veto"]
  })
}

test "a malformed heartbeat's veto overrides a clear and an open in its batch" {
  with_server(() => {
    requests = [
      "safety leak 1 1 meadow=clear",
      "control south 1 1 meadow=open",
      "safety leak 1 2 Pond=veto meadow=veto",
    ]
    expect send_as_batch(requests)
      == ["stale leak 1 1 1 2", "valves south 1 1 10000 meadow=closed:vetoed", "error malformed"]
  })
}

test "a heartbeat that's superseded in its own batch is stale" {
  with_server(() => {
    expect send_as_batch(["control south 1 1 meadow=open", "control south 2 1 meadow=open"])
      == ["stale south 1 1 2 1", "valves south 2 1 10000 meadow=open"]
  })
}

test "a veto that's placed and lifted in one batch is never saved, or logged" {
  with_server(() => {
    since = checkpoint()
    expect send_as_batch(["safety leak 1 1 meadow=veto", "safety leak 1 2 meadow=clear"])
      == ["stale leak 1 1 1 2", "noted leak 1 2 meadow=clear"]
    expect not since.was_logged("veto")
  })
}

test "when one device lifts its veto as another places one, the new veto stands" {
  with_server(() => {
    _ = send("safety leak 1 1 meadow=veto")
    requests = [
      "safety leak 1 2 meadow=clear",
      "safety wind 1 1 meadow=veto",
      "control south 1 1 meadow=open",
    ]
    _ = simulate(only: [], () => tasks.map(requests, request => send(request)))
    expect send("status vetoes meadow") == "vetoes meadow wind"
    expect send("control south 1 2 meadow=open") == "valves south 1 2 10000 meadow=closed:vetoed"
  })
}

// ## A bad disk

test "a veto that can't be saved still counts, and is saved when there's room" {
  with_server(() => {
    since = checkpoint()
    set_disk_fault(:full)
    expect send("safety leak 1 1 lawn=veto") == "unsaved leak 1 1"
    expect send("control north 1 1 lawn=open roses=open")
      == "valves north 1 1 10000 lawn=closed:vetoed roses=closed:unsaved"
    expect since.log_lines().count(line => line.contains("every zone is closed")) == 1

    // Nothing more is sent, so the server has to try again by itself.
    set_disk_fault(:ok)
    wait(5s)
    expect since.was_logged("saving works again")
    restart_after(:power_loss)
    expect send("control north 1 2 lawn=open roses=open")
      == "valves north 1 2 10000 lawn=closed:vetoed roses=open"
  })
}

test "a replacement's malformed veto counts on a full disk, and is saved when there's room" {
  with_server(() => {
    _ = send("safety leak 5 40 lawn=clear")
    wait(10s)
    set_disk_fault(:full)
    expect send("safety leak 1 1 Pond=veto lawn=veto") == "error malformed"
    expect send("status vetoes lawn") == "vetoes lawn leak"

    set_disk_fault(:ok)
    wait(5s)
    restart_after(:power_loss)
    expect send("safety leak 5 40 lawn=clear") == "stale leak 5 40 5 40"
    expect send("status vetoes lawn") == "vetoes lawn leak"
  })
}

test "a new epoch that can't be saved still supersedes the old one" {
  with_server(() => {
    set_disk_fault(:full)
    expect send("control south 2 1") == "valves south 2 1 10000 meadow=closed:idle"
    set_disk_fault(:ok)
    expect send("control south 1 9 meadow=open") == "stale south 1 9 2 1"
    expect send("control south 2 2 meadow=open") == "valves south 2 2 10000 meadow=open"
  })
}

test "no zone opens while syncs fail or stall, and watering goes on afterward" {
  with_server(() => {
    set_disk_fault(each(:error, :slow(30s)))
    for number in 1..=40 {
      expect not send("control south 1 {number} meadow=open").contains("=open")
    }

    set_disk_fault(:ok)
    wait(2m)
    expect send("control south 1 41 meadow=open") == "valves south 1 41 10000 meadow=open"
  })
}

test "stopping with a veto unsaved is reported as a failure" {
  with_server(() => {
    set_disk_fault(:full)
    expect send("safety leak 1 1 lawn=veto") == "unsaved leak 1 1"
    since = checkpoint()
    send_sigterm()
    expect since.exit_codes() == [1] and since.was_logged("couldn't be saved")
  })
}

test "a shutdown waits for a veto that's being saved" {
  with_server(() => {
    set_disk_fault(:slow(3s))
    expect send("safety leak 1 1 meadow=veto") == ""
    since = checkpoint()
    send_sigterm()
    expect since.exit_codes() == [0]

    set_disk_fault(:ok)
    restart_after(:power_loss)
    expect send("control south 1 1 meadow=open") == "valves south 1 1 10000 meadow=closed:vetoed"
  })
}

// This runs many times, with a crash, a power loss, a full disk or a failed sync at each step.
test "whatever fails, a noted veto stands and an answered epoch is kept" {
  with_server(() => {
    (veto_reply, open_reply) = simulate(() => {
      (send("safety leak 1 1 lawn=veto"), send("control north 2 1 lawn=open roses=open"))
    })

    restart_after(:power_loss)

    was_noted = veto_reply == "noted leak 1 1 lawn=veto"
    if was_noted { expect not open_reply.contains("lawn=open") }
    if open_reply.contains("=open") {
      expect send("control north 1 9 roses=open") == "stale north 1 9 2 1"
    }

    reply = send("control north 2 2 lawn=open roses=open")
    expect reply == "valves north 2 2 10000 lawn=closed:vetoed roses=open"
      or (not was_noted and reply == "valves north 2 2 10000 lawn=open roses=open")
  })
}

// ## The park file

test "a sender that isn't in the park file is told so" {
  with_server(() => {
    expect send("control east 1 1") == "unknown east 1 1"
    expect send("control leak 1 1") == "unknown leak 1 1"
    expect send("safety north 1 1") == "unknown north 1 1"
  })
}

test "taking a device out of the park file doesn't lift its veto" {
  with_server(() => {
    expect send("safety leak 1 1 meadow=veto") == "noted leak 1 1 meadow=veto"
    write_file("park.json", park_file.replace("leak", "frost"))
    restart_after(:sigterm)
    expect send("safety leak 1 2 meadow=clear") == "unknown leak 1 2"
    expect send("status vetoes meadow") == "vetoes meadow leak"
    expect send("control south 1 1 meadow=open") == "valves south 1 1 10000 meadow=closed:vetoed"
  })
}

test "a zone takes its veto to a new controller, and the old one can't open it" {
  with_server(() => {
    _ = send("control south 1 1 meadow=open")
    _ = send("safety leak 1 1 meadow=veto")
    restart_with(`{"zones": {"lawn": "south", "meadow": "north"}, "safety_devices": ["leak"]}`)
    expect send("control north 1 1 meadow=open") == "valves north 1 1 10000 meadow=closed:vetoed"
    _ = send("safety leak 1 2 meadow=clear")
    expect send("control north 1 2 meadow=open") == "valves north 1 2 10000 meadow=open"
    expect send("control south 1 2 meadow=open")
      == "valves south 1 2 10000 lawn=closed:idle meadow=closed:unknown"
  })
}

test "a zone that leaves the park file comes back with its veto, and its controller's epoch" {
  with_server(() => {
    _ = send("control south 2 1")
    _ = send("safety leak 1 1 meadow=veto")
    restart_with(`{"zones": {"lawn": "north"}, "safety_devices": ["leak"]}`)
    expect send("safety leak 1 2 meadow=clear") == "noted leak 1 2 meadow=unknown"
    restart_with(park_file)
    expect send("control south 1 9 meadow=open") == "stale south 1 9 2 1"
    expect send("control south 2 2 meadow=open") == "valves south 2 2 10000 meadow=closed:vetoed"
  })
}

test "a veto and an epoch outlast the renaming of their zone and their device" {
  with_park(east_park, () => {
    expect send("safety leak 5 1 orchard=veto") == "noted leak 5 1 orchard=veto"
    restart_with(east_park.replace("orchard", "grove").replace("leak", "drip"))
    expect send("safety drip 1 1 grove=clear") == "noted drip 1 1 grove=clear"
    restart_with(east_park)
    expect send("safety leak 4 9 orchard=clear") == "stale leak 4 9 5 1"
    expect send("control south 1 1 orchard=open")
      == "valves south 1 1 10000 meadow=closed:idle orchard=closed:vetoed"
  })
}

test "only the clear of a zone that left is forgotten" {
  with_park(two_mains_park, () => {
    expect send("safety leak 5 10 orchard=clear lawn=clear")
      == "noted leak 5 10 orchard=clear lawn=clear"
    restart_with(two_mains_park.replace("orchard", "grove"))
    restart_with(two_mains_park)
    expect send("safety leak 5 11") == "noted leak 5 11"
    expect send("safety leak 5 9 orchard=veto lawn=veto") == "stale leak 5 9 5 11"
    expect send("status vetoes orchard") == "vetoes orchard leak"
    expect send("status vetoes lawn") == "vetoes lawn"
  })
}

test "whatever fails as a renamed device's clears are forgotten, its veto and its epoch are kept" {
  with_server(() => {
    _ = send("safety leak 5 1 lawn=clear meadow=veto")
    write_file("park.json", park_file.replace("leak", "drip"))
    simulate(() => restart_after(:kill))
    write_file("park.json", park_file)
    restart_after(:power_loss)
    expect send("safety leak 4 9 meadow=clear") == "stale leak 4 9 5 1"
    expect send("status zones") == "zones lawn=closed:quiet roses=closed:quiet meadow=closed:vetoed"
  })
}

test "a device that becomes a controller keeps its epoch, and can't lift its veto with an open" {
  with_server(() => {
    _ = send("safety leak 2 1 meadow=veto")
    restart_with(`{"zones": {"meadow": "leak"}, "safety_devices": []}`)
    expect send("control leak 1 9 meadow=open") == "stale leak 1 9 2 1"
    expect send("control leak 3 1 meadow=open") == "valves leak 3 1 10000 meadow=closed:vetoed"
    expect send("safety leak 3 2 meadow=clear") == "unknown leak 3 2"

    restart_with(park_file)
    expect send("safety leak 3 2 meadow=clear") == "noted leak 3 2 meadow=clear"
    expect send("control south 1 1 meadow=open") == "valves south 1 1 10000 meadow=open"
  })
}

test "the server doesn't start with a bad park file" {
  text = each(
    "",
    `{"zones": {"Lawn": "north"}, "safety_devices": []}`,
    `{"zones": {"lawn": ""}, "safety_devices": []}`,
    `{"zones": {"lawn": "north", "lawn": "south"}, "safety_devices": []}`,
    `{"zones": {}, "safety_devices": [], "timeout": 5}`,
    `{"zones": {"lawn": "north"}}`,
    `{"zones": {"lawn": "north"}, "safety_devices": ["north"]}`,
  )
  expect_refusal(text)
}

// ## The server

test "a bad request gets an error, and anything else gets no reply" {
  with_server(() => {
    expect send("control north one 1") == "error malformed"
    expect send("error malformed") == ""
    expect send("GET / HTTP/1.1") == ""
  })
}

test "the server stops at once when it's told to" {
  with_server(() => {
    since = checkpoint()
    send_sigterm()
    expect since.exit_codes() == [0] and checkpoint().at - since.at < 1000
  })
}
