import ./layout { Main, ZoneFlow }
import ./testing/bench { Bench, start }
import ./testing/samples { sample_layout }

fn Park.lawn(self, now: MonotonicTime = start) -> Valve { @valve("lawn", now) }

test "a zone closes ten seconds after its controller's last heartbeat" {
  var bench = Bench(sample_layout())
  expect bench.park.lawn() == :quiet
  bench.send("control north 1 1 lawn=open")
  bench.send("control north 1 2 lawn=open", start + 5s)
  expect bench.park.lawn(start + 15s - 1us) == :open
  expect bench.park.lawn(start + 15s) == :quiet

  bench.send("control north 1 3 lawn=open", start + 1h)
  expect bench.park.lawn(start + 1h) == :open
}

test "only a fresh heartbeat from its own controller keeps a zone open" {
  var bench = Bench(sample_layout())
  bench.send("control north 2 2 lawn=open")
  other = each("north 2 2", "north 2 1", "north 1 9", "south 3 3", "east 3 3")
  bench.send("control {other} lawn=open", start + 9s)
  expect bench.park.lawn(start + 9s) == :open
  expect bench.park.lawn(start + 10s) == :quiet
}

test "a controller's restart ends its earlier requests" {
  var bench = Bench(sample_layout())
  bench.send("control north 1 1 lawn=open")
  bench.send("control north 2 0")
  expect bench.park.lawn() == :idle
}

test "a veto stands when its sender goes quiet, restarts or sends an old clear" {
  var bench = Bench(sample_layout())
  bench.send("safety leak 2 5 lawn=veto")
  bench.send(
    each(
      "safety leak 2 6",
      "safety leak 3 0",
      "safety leak 3 0 meadow=clear",
      "safety leak 2 5 lawn=clear",
      "safety leak 2 4 lawn=clear",
      "safety leak 1 9 lawn=clear",
      "safety wind 3 0 lawn=clear",
      "control leak 3 0 lawn=open",
    )
  )
  bench.send("control north 1 1 lawn=open", start + 1000h)
  expect bench.park.lawn(start + 1000h) == :vetoed
}

test "a clear from a superseded epoch lifts nothing, even if it's newer than the veto" {
  var bench = Bench(sample_layout())
  bench.send("safety leak 1 1 lawn=veto")
  bench.send("safety leak 2 0")
  bench.send("safety leak 1 2 lawn=clear")
  expect bench.park.lawn() == :vetoed
}

test "a live device's late veto counts, unless it has cleared the zone since" {
  var bench = Bench(sample_layout())
  bench.send("control north 1 1 lawn=open")
  bench.send("safety leak 1 2 lawn=clear")
  bench.send("safety leak 2 0")
  bench.send("safety leak 1 1 lawn=veto")
  expect bench.park.lawn() == :open
  bench.send("safety leak 1 3 lawn=veto")
  expect bench.park.lawn() == :vetoed
}

test "any veto counts from ten seconds after its device's last fresh heartbeat" {
  var bench = Bench(sample_layout())
  bench.send("safety leak 5 40 lawn=clear")
  bench.send("control north 1 1 lawn=open", start + 5s)
  veto = "safety leak {each("0 0", "1 99", "5 39")} lawn=veto"
  bench.send(veto, start + 10s - 1us)
  expect bench.park.lawn(start + 10s) == :open
  bench.send(veto, start + 10s)
  expect bench.park.lawn(start + 10s) == :vetoed
}

test "a clear that's late itself doesn't shut out an older veto" {
  var bench = Bench(sample_layout())
  bench.send("control north 1 1 lawn=open")
  bench.send("safety leak 2 0")
  bench.send("safety leak 1 2 lawn=clear")
  bench.send("safety leak 1 1 lawn=veto")
  expect bench.park.lawn() == :vetoed
}

test "a veto wins over a clear with the same epoch and number, in either order" {
  var bench = Bench(sample_layout())
  bench.send("control north 1 1 lawn=open")
  for verdict in each(["clear", "veto"], ["veto", "clear"]) {
    bench.send("safety leak 1 1 lawn={verdict}")
  }

  expect bench.park.lawn() == :vetoed
}

test "a quiet safety device with no veto doesn't stop the water" {
  var bench = Bench(sample_layout())
  bench.send("safety leak 1 1 lawn=clear")
  bench.send("control north 1 1 lawn=open", start + 1h)
  expect bench.park.lawn(start + 1h) == :open
}

// ## A main

// The lawn and the meadow don't fit together. The server started ten seconds before `start`.
fn bench_with_main() -> Bench {
  flows = Map<Name, ZoneFlow>.of_pairs([("lawn", 60), ("meadow", 70)])
  mains = Map<Name, Main>.of_pairs([("east", Main { capacity: 100, turn_seconds: 5, flows })])
  Bench(Layout { ..sample_layout(), mains }, start - 10s)
}

test "a main opens at exactly ten seconds after a start" {
  var bench = bench_with_main()
  expect bench.ask("control north 1 1 lawn=open", start - 1us).contains("lawn=closed:waiting")
  expect bench.ask("control north 1 2 lawn=open").contains("lawn=open")
}

test "a turn and then a reservation end exactly on time" {
  var bench = bench_with_main()
  _ = bench.ask("control north 1 1 lawn=open")
  _ = bench.ask("control south 1 1 meadow=open")
  expect bench.ask("control north 1 2 lawn=open", start + 5s - 1us).contains("lawn=open")
  expect bench.ask("control north 1 3 lawn=open", start + 5s).contains("lawn=closed:waiting")
  _ = bench.ask("control south 1 2 meadow=open", start + 9s)
  expect bench.park.valve("meadow", start + 15s - 2us) == :waiting
  expect bench.park.valve("meadow", start + 15s - 1us) == :open
}

test "only a fresh heartbeat from a zone's own controller ends its turn" {
  var bench = bench_with_main()
  _ = bench.ask("control north 1 1 lawn=open")
  _ = bench.ask("control south 1 1 meadow=open")
  other = each(
    "control north 1 1 lawn=open",
    "control south 1 2 lawn=open meadow=open",
    "safety leak 1 1 lawn=clear",
  )
  _ = bench.ask(other, start + 9s)
  expect bench.park.lawn(start + 9s) == :open
}

test "a zone loses its place when its controller has been quiet for exactly ten seconds" {
  var bench = bench_with_main()
  bench.send("control north 1 1 lawn=open")
  bench.send("control south 1 1 meadow=open", start + 5s)
  (gap, valve) = each((10s - 1us, Valve.open), (10s, Valve.waiting))
  bench.send("control north 1 2 lawn=open", start + gap)
  expect bench.park.lawn(start + gap) == valve
}
