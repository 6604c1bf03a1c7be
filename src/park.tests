import ./protocol

const start = MonotonicTime.distant_past()

fn sample_layout() -> Layout {
  Layout {
    zones: Map<Name, Name>.of_pairs([("lawn", "north"), ("meadow", "south")]),
    safety_devices: Set<Name>.of(["leak", "wind"]),
  }
}

fn new_park() -> Park { Park(sample_layout(), Map(), start) }

// Has the park hear a heartbeat, this long after the start, and save it.
fn Park.send(edit self, request: Str, after: Duration = 0s) {
  some(:heartbeat(heartbeat)) = protocol.parse(request) else panic("it isn't a heartbeat")
  _ = @hear(heartbeat, start + after)
  @mark_saved()
}

fn Park.lawn(self, after: Duration = 0s) -> Valve { @valve("lawn", start + after) }

test "a zone closes ten seconds after its controller's last heartbeat" {
  var park = new_park()
  expect park.lawn() == :quiet
  park.send("control north 1 1 lawn=open")
  park.send("control north 1 2 lawn=open", after: 5s)
  expect park.lawn(after: 15s - 1us) == :open
  expect park.lawn(after: 15s) == :quiet

  park.send("control north 1 3 lawn=open", after: 1h)
  expect park.lawn(after: 1h) == :open
}

test "only a fresh heartbeat from its own controller keeps a zone open" {
  var park = new_park()
  park.send("control north 2 2 lawn=open")
  other = each("north 2 2", "north 2 1", "north 1 9", "south 3 3", "east 3 3")
  park.send("control {other} lawn=open", after: 9s)
  expect park.lawn(after: 9s) == :open
  expect park.lawn(after: 10s) == :quiet
}

test "a controller's restart ends its earlier requests" {
  var park = new_park()
  park.send("control north 1 1 lawn=open")
  park.send("control north 2 0")
  expect park.lawn() == :idle
}

test "a veto stands when its sender goes quiet, restarts or sends an old clear" {
  var park = new_park()
  park.send("safety leak 2 5 lawn=veto")
  park.send(
    each(
      "safety leak 2 6",
      "safety leak 3 0",
      "safety leak 3 0 meadow=clear",
      "safety leak 2 5 lawn=clear",
      "safety leak 2 4 lawn=clear",
      "safety leak 1 9 lawn=clear",
      "safety wind 3 0 lawn=clear",
      "control leak 3 0 lawn=open",
    )
  )
  park.send("control north 1 1 lawn=open", after: 1000h)
  expect park.lawn(after: 1000h) == :vetoed
}

test "a clear from a superseded epoch lifts nothing, even if it's newer than the veto" {
  var park = new_park()
  park.send("safety leak 1 1 lawn=veto")
  park.send("safety leak 2 0")
  park.send("safety leak 1 2 lawn=clear")
  expect park.lawn() == :vetoed
}

test "a live device's late veto counts, unless it has cleared the zone since" {
  var park = new_park()
  park.send("control north 1 1 lawn=open")
  park.send("safety leak 1 2 lawn=clear")
  park.send("safety leak 2 0")
  park.send("safety leak 1 1 lawn=veto")
  expect park.lawn() == :open
  park.send("safety leak 1 3 lawn=veto")
  expect park.lawn() == :vetoed
}

test "any veto counts from ten seconds after its device's last fresh heartbeat" {
  var park = new_park()
  park.send("safety leak 5 40 lawn=clear")
  park.send("control north 1 1 lawn=open", after: 5s)
  veto = "safety leak {each("0 0", "1 99", "5 39")} lawn=veto"
  park.send(veto, after: 10s - 1us)
  expect park.lawn(after: 10s) == :open
  park.send(veto, after: 10s)
  expect park.lawn(after: 10s) == :vetoed
}

test "a clear that's late itself doesn't shut out an older veto" {
  var park = new_park()
  park.send("control north 1 1 lawn=open")
  park.send("safety leak 2 0")
  park.send("safety leak 1 2 lawn=clear")
  park.send("safety leak 1 1 lawn=veto")
  expect park.lawn() == :vetoed
}

test "a veto wins over a clear with the same epoch and number, in either order" {
  var park = new_park()
  park.send("control north 1 1 lawn=open")
  for verdict in each(["clear", "veto"], ["veto", "clear"]) {
    park.send("safety leak 1 1 lawn={verdict}")
  }

  expect park.lawn() == :vetoed
}

test "a quiet safety device with no veto doesn't stop the water" {
  var park = new_park()
  park.send("safety leak 1 1 lawn=clear")
  park.send("control north 1 1 lawn=open", after: 1h)
  expect park.lawn(after: 1h) == :open
}
