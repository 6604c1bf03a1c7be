// The claims would also hold of a world in which little can happen. These show that it does.
import /src/testing/samples { layout_of, park_file, sample_layout }

const start = MonotonicTime.distant_past()

fn new_world() -> World { World("lawn", "north", sample_layout(), start) }

fn lawn(wish: Wish) -> Map<Name, Wish> { Map<Name, Wish>.of_pairs([("lawn", wish)]) }

// The heartbeat reaches the server, whose reply is then on its way.
fn World.serve(edit self, heartbeat: Heartbeat, outcome: SaveOutcome = :succeeded) {
  was_fresh = @deliver_heartbeat(heartbeat)
  @save(outcome)
  @answer(heartbeat, was_fresh)
}

fn leak(number: u64, wish: Wish) -> Heartbeat {
  Heartbeat { role: :safety, sender: "leak", stamp: Stamp { epoch: 1, number }, wishes: lawn(wish) }
}

test "the server may answer a delayed open from before a restart, but the valve stays shut" {
  var world = new_world()
  delayed = world.send(lawn(:allow))
  world.restart_controller()
  if each(false, true) { _ = world.send(lawn(:allow)) }  // It has the same number, and is lost.
  world.serve(delayed)
  expect world.replies[0].opens("lawn")
  world.deliver_reply(0)
  expect not world.is_watering()

  world.exchange(lawn(:allow))
  expect world.is_watering()
}

test "a lease runs from when its heartbeat was sent, however late or often the reply comes" {
  var world = new_world()
  world.serve(world.send(lawn(:allow)))
  for time in [6s, 10s - 1us, 10s, 1h] {
    world.wait_until(start + time)
    world.deliver_reply(0)
    expect world.is_watering() == (time < 10s)
  }
}

test "a zone that moves to another controller closes, though replies no longer list it" {
  var world = new_world()
  world.exchange(lawn(:allow))
  world.restart_server(layout_of(park_file.replace(`"lawn": "north"`, `"lawn": "south"`)))
  expect world.is_watering()
  world.exchange(Map())
  expect not world.replies[1].valves.has("lawn") and not world.is_watering()
}

test "an open that a veto overtakes can run the water for the rest of its ten seconds" {
  var world = new_world()
  world.serve(world.send(lawn(:allow)))
  world.serve(leak(1, :forbid))
  world.restart_server(sample_layout())
  expect world.vetoes.size == 1

  world.wait_until(start + 10s - 1us)
  world.deliver_reply(0)
  expect world.is_watering()
  world.wait_until(start + 10s)
  expect not world.is_watering()
}

test "a veto stops the water at the next reply, until it's cleared" {
  var world = new_world()
  world.exchange(lawn(:allow))
  world.serve(leak(1, :forbid))
  expect world.is_watering()
  world.exchange(lawn(:allow))
  expect not world.is_watering()
  world.serve(leak(2, :allow))
  world.exchange(lawn(:allow))
  expect world.is_watering()
}

test "a quiet device's old veto stops the water, until a fresh clear" {
  var world = new_world()
  world.serve(leak(5, :allow))
  world.wait_until(start + 10s)
  world.serve(leak(1, :forbid))
  world.restart_server(sample_layout())
  world.serve(leak(5, :allow))
  world.exchange(lawn(:allow))
  expect not world.is_watering()
  world.serve(leak(6, :allow))
  world.exchange(lawn(:allow))
  expect world.is_watering()
}

test "a veto that was never saved is lost in a restart, until its device repeats it" {
  var world = new_world()
  world.serve(leak(1, :forbid), :failed)
  world.restart_server(sample_layout())
  world.exchange(lawn(:allow))
  expect world.is_watering()
  world.serve(leak(2, :forbid))
  world.exchange(lawn(:allow))
  expect not world.is_watering()
}
