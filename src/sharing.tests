// Watches what the zones on a main really get. Nothing here knows how a line works.
import json
import random
import server/scenarios { wait }
import ./heartbeat { Name, Wish }
import ./testing/bench { Bench, start }
import ./testing/samples { layout_of }
import ./testing/scene { Stop, now, restart_after, send, with_park }
import ./testing/senders { Age, Fate, read_reply, request_text }
import ./world/controller { Controller }

// Each zone has a controller of the same name.
const zones: List<Name> = ["lawn", "meadow", "roses", "verge"]
type Zone = Int where 0 <= it <= 3

fn park_text(capacity: Int, turn: Int, flows: [Int]) -> Text {
  controllers = json.encode(Map.of(zones, zone => (zone, zone)))
  by_zone = json.encode(Map.of_pairs(List.filled_by(zones.size, at => (zones[at], flows[at]))))
  """
    \{"zones": {controllers}, "safety_devices": ["leak"],
     "mains": \{"east": \{"capacity": {capacity}, "turn_seconds": {turn}, "flows": {by_zone}}}}
    """
}

fn wishes(zone: Name, wish: Wish) -> Map<Name, Wish> { Map.of_pairs([(zone, wish)]) }

// ## The pressure

const east_flows = [60, 70, 30, 40]

type Step =
  | ask(Zone, Wish, Fate)
  | report(Zone, Wish)
  | hurry(Zone)
  | deliver_request(Age)
  | deliver_reply(Age)
  | wait_three_seconds
  | restart_controller(Zone)
  | restart_server(Stop)

// The controllers from the proofs, and every packet that has passed between them and the real main.
type Network {
  controllers: List<Controller>,
  requests: List<Text> = [],
  replies: List<Text> = [],
  reports: Int = 0,
}

fn Network.draw(self) -> Int {
  time = now()
  List
    .filled_by(zones.size, at => {
      if @controllers[at].is_open(zones[at], time) { east_flows[at] } else { 0 }
    })
    .sum()
}

fn Network.take_step(edit self, step: Step) {
  match step {
    :ask(zone, wish, fate) => {
      @requests.push(request_text(@controllers[zone].send(wishes(zones[zone], wish), now())))
      if fate is not :request_held { @take_step(:deliver_request(0)) }
      if fate is :prompt { @take_step(:deliver_reply(0)) }
    }
    :report(zone, wish) => {
      @reports += 1
      _ = send(
        "safety leak 1 {@reports} {zones[zone]}={if wish is :allow { "clear" } else { "veto" }}"
      )
    }
    :hurry(zone) => _ = send("hurry {zones[zone]}")
    :deliver_request(age) => if @requests.get(@requests.size - 1 - age) is some(request) {
      @replies.push(send(request))
    }
    :deliver_reply(age) => if read_reply(@replies.get(@replies.size - 1 - age) else "")
        is some(reply) {
      for edit controller in @controllers { controller.receive(reply) }
    }
    :wait_three_seconds => wait(3s)
    :restart_controller(zone) => @controllers[zone].restart()
    :restart_server(stop) => restart_after(stop)
  }

  expect @draw() <= 100
}

// The lawn is watering when the steps begin. After them it hears no more, and the others keep
// asking.
fn watch(steps: [Step]) {
  with_park(park_text(100, 5, east_flows), () => {
    var network = Network { controllers: zones.map(zone => Controller(zone, 1)) }
    wait(10s)
    network.take_step(:ask(0, :allow, :prompt))
    expect network.draw() == 60
    for step in steps { network.take_step(step) }
    network.take_step(:report(1, :allow))
    var has_watered = false
    for _ in 0..8 {
      for zone in 1..4 { network.take_step(:ask(zone, :allow, :prompt)) }
      if network.draw() > 0 and not network.controllers[0].is_open("lawn", now()) {
        has_watered = true
      }

      network.take_step(:wait_three_seconds)
    }

    expect has_watered
  })
}

type Steps = List<Step> where it.size <= 20

test "the valves never draw more than the capacity, whatever the network does" (steps: Steps)
    with scenarios {
  watch(steps)
}

test "a valve that hasn't heard it should close still has its water" with scenarios {
  watch([
    each(
      Step.ask(0, :forbid, :reply_held),
      Step.report(0, :forbid),
      Step.restart_server(:kill),
      Step.restart_server(:power_loss),
    ),
  ])
}

test "an open that arrives late still has its water" with scenarios {
  var steps: List<Step> = [:wait_three_seconds, :ask(0, :allow, :reply_held)]
  if each(false, true) { steps.push(:restart_server(:kill)) }
  watch(steps + [:wait_three_seconds, :wait_three_seconds, :deliver_reply(0)])
}

// ## The turns

// Every controller is heard every two seconds. The first `stuck` always ask, and the rest come and
// go as they like. For the first `hurried_rounds` of 200, staff hurry the last `favorites` at
// random.
fn watch_turns(seed: u64, hurried_rounds: Int, favorites: Int = 4) {
  var rng = random.new(seed)
  (capacity, turn, stuck) = (1 + rng.below(6), 1 + rng.below(20), 1 + rng.below(4))
  text = park_text(capacity, turn, zones.map(_ => 1 + rng.below(capacity)))
  var bench = Bench(layout_of(text)), time = start

  // Each zone that's ahead may take two seconds to hear, run its turn and two seconds more, and
  // leave a gap. Three may be ahead to begin with, and hurries may put one there three more times.
  longest_wait = 10 + 3 * (2 + turn + 2 + 10)
  longest_hurried_wait = 10 + 6 * (2 + turn + 2 + 10)
  var waiting_since = List.filled(4, 0), open_since = List<Int?>.filled(4, none)
  for round in 0..200 {
    second = 2 * round
    var order = [0, 1, 2, 3]
    rng.shuffle(edit order)
    for at in order {
      if round < hurried_rounds and rng.below(4) == 0 {
        _ = bench.park.hurry(zones[3 - rng.below(favorites)], time)
      }

      zone = zones[at]
      asks = at < stuck or rng.below(8) > 0
      request = "control {zone} 1 {round} {zone}={if asks { "open" } else { "closed" }}"
      is_open = bench.ask(request, time).ends_with("{zone}=open")
      if asks and not is_open {
        expect second - max(waiting_since[at], 2 * hurried_rounds) <= longest_wait
        expect second - waiting_since[at] <= longest_hurried_wait
        if open_since[at] is some(since) { expect second - since >= turn }
      } else {
        waiting_since[at] = second
      }

      open_since[at] = if is_open { open_since[at] else second } else { none }
    }

    time += 2s
  }
}

test "every zone that keeps asking gets its turn, and has all of it" (seed: u64) {
  watch_turns(seed, 0)
}

test "no hurry cuts a turn short, and once they stop, every zone gets its turn" (seed: u64) {
  watch_turns(seed, 100)
}

test "every zone that keeps asking gets its turn, however staff hurry others" (seed: u64) {
  for favorites in 1..=4 { watch_turns(seed, 200, favorites) }
}
