import ./layout { Main, ZoneFlow }
import ./protocol
import ./testing/samples { sample_layout }

const start = MonotonicTime.distant_past() + 1h

fn new_park() -> Park { Park(sample_layout(), Map(), start) }

// Has the park hear a heartbeat, this long after the start, and save it.
fn Park.send(edit self, request: Str, after: Duration = 0s) {
  some(:heartbeat(heartbeat)) = protocol.parse(request) else panic("it isn't a heartbeat")
  _ = @hear(heartbeat, start + after)
  @mark_saved(@next_save())
}

fn Park.lawn(self, after: Duration = 0s) -> Valve { @valve("lawn", start + after) }

test "a zone closes ten seconds after its controller's last heartbeat" {
  var park = new_park()
  expect park.lawn() == :quiet
  park.send("control north 1 1 lawn=open")
  park.send("control north 1 2 lawn=open", after: 5s)
  expect park.lawn(after: 15s - 1us) == :open
  expect park.lawn(after: 15s) == :quiet

  park.send("control north 1 3 lawn=open", after: 1h)
  expect park.lawn(after: 1h) == :open
}

test "only a fresh heartbeat from its own controller keeps a zone open" {
  var park = new_park()
  park.send("control north 2 2 lawn=open")
  other = each("north 2 2", "north 2 1", "north 1 9", "south 3 3", "east 3 3")
  park.send("control {other} lawn=open", after: 9s)
  expect park.lawn(after: 9s) == :open
  expect park.lawn(after: 10s) == :quiet
}

test "a controller's restart ends its earlier requests" {
  var park = new_park()
  park.send("control north 1 1 lawn=open")
  park.send("control north 2 0")
  expect park.lawn() == :idle
}

test "a veto stands when its sender goes quiet, restarts or sends an old clear" {
  var park = new_park()
  park.send("safety leak 2 5 lawn=veto")
  park.send(
    each(
      "safety leak 2 6",
      "safety leak 3 0",
      "safety leak 3 0 meadow=clear",
      "safety leak 2 5 lawn=clear",
      "safety leak 2 4 lawn=clear",
      "safety leak 1 9 lawn=clear",
      "safety wind 3 0 lawn=clear",
      "control leak 3 0 lawn=open",
    )
  )
  park.send("control north 1 1 lawn=open", after: 1000h)
  expect park.lawn(after: 1000h) == :vetoed
}

test "a clear from a superseded epoch lifts nothing, even if it's newer than the veto" {
  var park = new_park()
  park.send("safety leak 1 1 lawn=veto")
  park.send("safety leak 2 0")
  park.send("safety leak 1 2 lawn=clear")
  expect park.lawn() == :vetoed
}

test "a live device's late veto counts, unless it has cleared the zone since" {
  var park = new_park()
  park.send("control north 1 1 lawn=open")
  park.send("safety leak 1 2 lawn=clear")
  park.send("safety leak 2 0")
  park.send("safety leak 1 1 lawn=veto")
  expect park.lawn() == :open
  park.send("safety leak 1 3 lawn=veto")
  expect park.lawn() == :vetoed
}

test "any veto counts from ten seconds after its device's last fresh heartbeat" {
  var park = new_park()
  park.send("safety leak 5 40 lawn=clear")
  park.send("control north 1 1 lawn=open", after: 5s)
  veto = "safety leak {each("0 0", "1 99", "5 39")} lawn=veto"
  park.send(veto, after: 10s - 1us)
  expect park.lawn(after: 10s) == :open
  park.send(veto, after: 10s)
  expect park.lawn(after: 10s) == :vetoed
}

test "a clear that's late itself doesn't shut out an older veto" {
  var park = new_park()
  park.send("control north 1 1 lawn=open")
  park.send("safety leak 2 0")
  park.send("safety leak 1 2 lawn=clear")
  park.send("safety leak 1 1 lawn=veto")
  expect park.lawn() == :vetoed
}

test "a veto wins over a clear with the same epoch and number, in either order" {
  var park = new_park()
  park.send("control north 1 1 lawn=open")
  for verdict in each(["clear", "veto"], ["veto", "clear"]) {
    park.send("safety leak 1 1 lawn={verdict}")
  }

  expect park.lawn() == :vetoed
}

test "a quiet safety device with no veto doesn't stop the water" {
  var park = new_park()
  park.send("safety leak 1 1 lawn=clear")
  park.send("control north 1 1 lawn=open", after: 1h)
  expect park.lawn(after: 1h) == :open
}

// ## A main

// The lawn and the meadow don't fit together. The server started ten seconds before `start`.
fn park_with_main() -> Park {
  flows = Map<Name, ZoneFlow>.of_pairs([("lawn", 60), ("meadow", 70)])
  mains = Map<Name, Main>.of_pairs([("east", Main { capacity: 100, turn_seconds: 5, flows })])
  Park(Layout { ..sample_layout(), mains }, Map(), start - 10s)
}

// Has the park hear a heartbeat, save it and answer it.
fn Park.ask(edit self, request: Str, after: Duration = 0s) -> Text {
  some(:heartbeat(heartbeat)) = protocol.parse(request) else panic("it isn't a heartbeat")
  was_fresh = @hear(heartbeat, start + after)
  @mark_saved(@next_save())
  protocol.answer_text(heartbeat, @answer(heartbeat, was_fresh, start + after))
}

test "a main opens at exactly ten seconds after a start" {
  var park = park_with_main()
  expect park.ask("control north 1 1 lawn=open", after: -1us).contains("lawn=closed:waiting")
  expect park.ask("control north 1 2 lawn=open").contains("lawn=open")
}

test "a turn and then a reservation end exactly on time" {
  var park = park_with_main()
  _ = park.ask("control north 1 1 lawn=open")
  _ = park.ask("control south 1 1 meadow=open")
  expect park.ask("control north 1 2 lawn=open", after: 5s - 1us).contains("lawn=open")
  expect park.ask("control north 1 3 lawn=open", after: 5s).contains("lawn=closed:waiting")
  _ = park.ask("control south 1 2 meadow=open", after: 9s)
  expect park.valve("meadow", start + 15s - 2us) == :waiting
  expect park.valve("meadow", start + 15s - 1us) == :open
}

test "only a fresh heartbeat from a zone's own controller ends its turn" {
  var park = park_with_main()
  _ = park.ask("control north 1 1 lawn=open")
  _ = park.ask("control south 1 1 meadow=open")
  other = each(
    "control north 1 1 lawn=open",
    "control south 1 2 lawn=open meadow=open",
    "safety leak 1 1 lawn=clear",
  )
  _ = park.ask(other, after: 9s)
  expect park.lawn(after: 9s) == :open
}

test "a zone loses its place when its controller has been quiet for exactly ten seconds" {
  var park = park_with_main()
  park.send("control north 1 1 lawn=open")
  park.send("control south 1 1 meadow=open", after: 5s)
  (gap, valve) = each((10s - 1us, Valve.open), (10s, Valve.waiting))
  park.send("control north 1 2 lawn=open", after: gap)
  expect park.lawn(after: gap) == valve
}
