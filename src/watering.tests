// Watches the lawn's valve while the controller from the proofs talks to the real main, in the real
// text. The test plays the network, and keeps every packet so that it can deliver any of them
// later.
import server/scenarios { set_disk_fault, wait }
import ./heartbeat { Heartbeat, Name, Stamp, Wish }
import ./park { Answer }
import ./protocol
import ./testing/scene { Stop, now, restart_after, send, with_server }
import ./testing/senders { Age, Fate, read_reply, request_text }
import ./timing { lease_time }
import ./world/controller { Controller, Reply }

// ## The senders' side of the protocol

// The proofs pass values where the network passes text. These show that it comes to the same.
test "the server reads a heartbeat as it was sent" (heartbeat: Heartbeat) {
  expect protocol.parse(request_text(heartbeat)) == :heartbeat(heartbeat)
}

test "a controller reads a reply as the proofs have it" (heartbeat: Heartbeat, answer: Answer) {
  read = read_reply(protocol.answer_text(heartbeat, answer))
  if answer is :valves(valves) {
    expect read
      == Reply { name: heartbeat.sender, stamp: heartbeat.stamp, lease: lease_time, valves }
  } else {
    expect read is none
  }
}

// ## The park

type Step =
  | ask(Wish, Fate)
  | report(Wish?, Fate)
  | deliver_request(Age)
  | deliver_reply(Age)
  | wait_three_seconds
  | restart_controller
  | restart_device
  | restart_server(Stop)
  | set_disk(is_full: Bool)

data Veto { stamp: Stamp, arrived_at: MonotonicTime, may_be_unsaved: Bool }

type Watch {
  controller: Controller = Controller("north", 1),
  device_stamp: Stamp = Stamp { epoch: 1, number: 0 },
  requests: List<Heartbeat> = [],
  replies: List<Text> = [],
  is_disk_full: Bool = false,

  // When the controller has asked for water since it last restarted.
  asked_at: List<MonotonicTime> = [],

  // What has reached the server from the leak detector.
  vetoes: List<Veto> = [],
  clears: List<Stamp> = [],
}

fn lawn(wish: Wish?) -> Map<Name, Wish> {
  if wish is some(said) { Map<Name, Wish>.of_pairs([("lawn", said)]) } else { Map() }
}

fn Watch.is_watering(self) -> Bool { @controller.is_open("lawn", now()) }

// Water may only run on a request from the last ten seconds, and from before every standing veto.
fn Watch.check(self) {
  if not @is_watering() { return }
  standing = @vetoes.filter(veto => not @clears.any(clear => clear > veto.stamp))
  time = now()
  expect @asked_at.any(sent => time - sent < 10s and standing.all(veto => sent <= veto.arrived_at))
}

fn Watch.deliver_request(edit self, heartbeat: Heartbeat) {
  if heartbeat.role is :safety and heartbeat.wishes.get("lawn") is some(wish) {
    stamp = heartbeat.stamp
    match wish {
      :allow => @clears.push(stamp)
      :forbid => @vetoes.push(Veto { stamp, arrived_at: now(), may_be_unsaved: @is_disk_full })
    }
  }

  reply = send(request_text(heartbeat))
  expect reply != ""
  if heartbeat.role is :control { @replies.push(reply) }
}

fn Watch.deliver_reply(edit self, age: Age) {
  text = @replies.get(@replies.size - 1 - age) else return
  if read_reply(text) is some(reply) { @controller.receive(reply) }
}

fn Watch.take_step(edit self, step: Step) {
  match step {
    :ask(wish, fate) => {
      heartbeat = @controller.send(lawn(wish), now())
      if wish is :allow { @asked_at.push(now()) }
      @requests.push(heartbeat)
      if fate is not :request_held { @deliver_request(heartbeat) }
      if fate is :prompt { @deliver_reply(0) }
    }
    :report(wish, fate) => {
      @device_stamp.number += 1
      heartbeat = Heartbeat {
        role: :safety,
        sender: "leak",
        stamp: @device_stamp,
        wishes: lawn(wish),
      }

      @requests.push(heartbeat)
      if fate is not :request_held { @deliver_request(heartbeat) }
    }
    :deliver_request(age) => if @requests.get(@requests.size - 1 - age) is some(heartbeat) {
      @deliver_request(heartbeat)
    }
    :deliver_reply(age) => @deliver_reply(age)
    :wait_three_seconds => wait(3s)
    :restart_controller => {
      @controller.restart()
      @asked_at.clear()
    }
    :restart_device => @device_stamp = Stamp { epoch: @device_stamp.epoch + 1, number: 0 }
    :restart_server(stop) => {
      @set_disk(false)
      restart_after(stop)
      @vetoes.retain(veto => not veto.may_be_unsaved)
    }
    :set_disk(is_full) => @set_disk(is_full)
  }

  @check()
}

fn Watch.set_disk(edit self, is_full: Bool) {
  @is_disk_full = is_full
  set_disk_fault(if is_full { :full } else { :ok }, optional: true)
}

fn watch(steps: [Step]) {
  with_server(() => {
    var park = Watch {}
    for step in steps { park.take_step(step) }

    // Every packet turns up once more, and then the controller tries again.
    for heartbeat in copy park.requests {
      park.deliver_request(heartbeat)
      park.take_step(:deliver_reply(0))
    }

    park.take_step(:ask(:allow, :prompt))

    // Once the trouble is over, the lawn gets its water, until the controller goes quiet.
    park.set_disk(false)
    park.take_step(:report(:allow, :prompt))
    park.take_step(:ask(:allow, :prompt))
    expect park.is_watering()
    wait(10s)
    expect not park.is_watering()
  })
}

type Steps = List<Step> where it.size <= 30

test "the valve only opens when it may, whatever the network does" (steps: Steps) with scenarios {
  watch([Step.ask(:allow, :prompt)] + steps)
}

test "a delayed open leaves the valve shut, though the server never heard the new epoch"
    with scenarios {
  var steps: List<Step> = [:ask(:allow, :request_held), :restart_controller]

  // This has the same number as the delayed one.
  steps.push(:ask(:forbid, :request_held))
  if each(false, true) { steps.push(:restart_server(each(Stop.all))) }
  watch(steps + [:deliver_request(1), :deliver_reply(0)])
}

test "a veto stops the water in ten seconds, though only an older reply gets through"
    with scenarios {
  var steps: List<Step> = [:ask(:allow, :reply_held), :report(:forbid, :reply_held)]
  if each(false, true) { steps.push(:restart_server(each(Stop.all))) }
  if each(false, true) {
    steps.append([:wait_three_seconds, :ask(:allow, :request_held)])
  }

  for _ in 0..4 { steps.append([:wait_three_seconds, :deliver_reply(0)]) }
  watch(steps)
}

test "a veto stops the water, whichever of the device's heartbeats overtakes which" with scenarios {
  (first, second) = (each(none, some(Wish.allow), :forbid), each(none, some(Wish.allow), :forbid))
  var steps: List<Step> = [:report(first, :request_held)]
  if each(false, true) { steps.push(:restart_device) }
  steps.push(:report(second, :prompt))
  if each(false, true) { steps.push(:restart_server(:power_loss)) }
  watch(steps + [:deliver_request(1), :ask(:allow, :prompt)])
}
