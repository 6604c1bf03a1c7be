// The spec's promises about water, proved of one valve with its controller, the server and the
// network between them. The zone and the controller can be any, and the other senders may send
// anything at all.
//
// Each method is something that can happen, and they can happen in any order. A packet that has
// been sent can arrive at any later time, any number of times, or never.
import /src/heartbeat { Heartbeat, Name, Stamp, Wish }
import /src/layout { Layout }
import /src/park { timeout }
import /src/saved { State }
import ./controller { Controller, Reply }
import ./server { SaveOutcome, Server }

data Request { wishes: Map<Name, Wish>, sent_at: MonotonicTime }

pub type World {
  zone: Name,
  now: MonotonicTime,
  server: Server,
  controller: Controller,

  // All that the controller has ever sent, and all that the server has sent to any controller.
  requests: Map<Stamp, Request> = Map(),
  replies: List<Reply> = [],
}
  // **Water only runs on a request that the controller sent since it last restarted, and less than
  // ten seconds ago.** That holds even if the server has never heard of the restart.
  claim if @is_watering() {
    any stamp, request in @requests {
      stamp.epoch == @controller.stamp.epoch
        and request.wishes.get(@zone) == :allow
        and @now - request.sent_at < 10s
    }
  }

  // The rest say why each step keeps that true.
  claim every stamp, request in @requests { stamp <= @controller.stamp and request.sent_at <= @now }
  claim if @controller.sent_at is some(time) { @requests.get(@controller.stamp)?.sent_at == time }
  claim if @server.park.contacts.get(@controller.name) is some(contact) {
    contact.heartbeat.sender == @controller.name and @was_sent(contact.heartbeat)
  }
  claim every reply in @replies {
    if reply.name == @controller.name { @is_sound(reply) }
  }
  claim if @controller.lease is some(lease) {
    @is_sound(lease.reply)
      and lease.reply.stamp.epoch == @controller.stamp.epoch
      and @requests.get(lease.reply.stamp)?.sent_at == lease.start
  }

spec fn World.is_sound(self, reply: Reply) -> Bool {
  if reply.opens(@zone) {
    reply.lease <= 10s
      and @requests.get(reply.stamp) is some(request)
      and request.wishes.get(@zone) == :allow
  } else {
    true
  }
}

pub fn World.new(
  take zone: Name,
  take name: Name,
  take park_layout: Layout,
  now: MonotonicTime,
) -> World {
  World { zone, now, server: Server(park_layout, State()), controller: Controller(name, 0) }
}

pub fn World.is_watering(self) -> Bool { @controller.is_open(@zone, @now) }

// Nobody forges the controller's heartbeats.
fn World.was_sent(self, heartbeat: Heartbeat) -> Bool {
  if heartbeat.role is not :control or heartbeat.sender != @controller.name { return true }
  @requests.get(heartbeat.stamp) is some(request) and request.wishes == heartbeat.wishes
}

// ## What can happen

pub fn World.wait_until(edit self, time: MonotonicTime) { @now = max(@now, time) }

pub fn World.send(edit self, wishes: Map<Name, Wish>) -> Heartbeat {
  heartbeat = @controller.send(wishes, @now)
  @requests[heartbeat.stamp] = Request { wishes, sent_at: @now }
  heartbeat
}

pub fn World.deliver_heartbeat(edit self, heartbeat: Heartbeat) -> Bool {
  @was_sent(heartbeat) and @server.hear(heartbeat, @now)
}

pub fn World.save(edit self, outcome: SaveOutcome) { @server.save(outcome) }

// Nothing here relies on the server's loop to pass the right `was_fresh`.
pub fn World.answer(edit self, heartbeat: Heartbeat, was_fresh: Bool) {
  if @server.answer(heartbeat, was_fresh, @now) is :valves(valves) {
    @replies.push(Reply { name: heartbeat.sender, stamp: heartbeat.stamp, lease: timeout, valves })
  }
}

pub fn World.deliver_reply(edit self, index: Int) {
  if @replies.get(index) is some(reply) { @controller.receive(reply) }
}

pub fn World.restart_controller(edit self) { @controller.restart() }

pub fn World.restart_server(edit self, take park_layout: Layout) { @server.restart(park_layout) }
