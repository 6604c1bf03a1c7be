// The spec's promises about water, proved of one valve with its controller, the server and the
// network between them. The zone and the controller can be any, and the other senders may send
// anything at all.
//
// Each method is something that can happen, and they can happen in any order. A packet that has
// been sent can arrive at any later time, any number of times, or never.
import /src/heartbeat { Heartbeat, Name, Stamp, Wish }
import /src/layout { Layout }
import /src/saved { State }
import /src/sender { Sender }
import /src/timing { lease_time }
import ./controller { Controller, Reply }
import ./server { SaveOutcome, Server }

data Request { wishes: Map<Name, Wish>, sent_at: MonotonicTime }

// A veto on the zone that has reached the server, whether it was fresh or late.
data Veto {
  device: Name,
  stamp: Stamp,
  heard_at: MonotonicTime,

  // Whether its device was quiet then, and how many fresh clears had come from it.
  was_quiet: Bool,
  fresh_clears: Int,
}

pub type World {
  zone: Name,
  now: MonotonicTime,
  server: Server,
  controller: Controller,

  // All that the controller has ever sent, and all that the server has sent to any controller.
  requests: Map<Stamp, Request> = Map(),
  replies: List<Reply> = [],

  // The vetoes that have arrived, oldest first. A restart loses all but the first `saved_vetoes`.
  vetoes: List<Veto> = [],
  saved_vetoes: Size = 0,

  // Each device's newest clear of the zone that has arrived, and how many of them were fresh.
  clears: Map<Name, Stamp> = Map(),
  fresh_clears: Map<Name, Int> = Map(),
}
  // **Ten seconds after a veto arrives, the water is off, whatever is lost.**
  claim every veto in @vetoes {
    if @stands(veto) and @now - veto.heard_at >= 10s { not @is_watering() }
  }

  // **It's off sooner if the controller gets a reply to a heartbeat that it sent after that.**
  claim every veto in @vetoes {
    if @stands(veto) and @controller.lease is some(lease) and lease.start > veto.heard_at {
      not @is_watering()
    }
  }

  // **Water only runs on a request that the controller sent since it last restarted, and less than
  // ten seconds ago.** That holds even if the server has never heard of the restart.
  claim if @is_watering() {
    any stamp, request in @requests {
      stamp.epoch == @controller.stamp.epoch
        and request.wishes.get(@zone) == :allow
        and @now - request.sent_at < 10s
    }
  }

  // **It only runs within ten seconds of an `open` for the zone,** which supply.stet relies on.
  claim if @is_watering() { @server.has_opened(@zone, @now) }

  // The rest say why each step keeps those true.
  claim every stamp, request in @requests { stamp <= @controller.stamp and request.sent_at <= @now }
  claim if @controller.sent_at is some(time) { @requests.get(@controller.stamp)?.sent_at == time }
  claim if @server.park.contacts.get(@controller.name) is some(contact)
      and contact.asks_for.has(@zone) {
        @requests.get(contact.stamp) is some(request) and request.wishes.get(@zone) == :allow
      }
  claim every reply in @replies {
    if reply.name == @controller.name { @is_sound(reply) }
  }
  claim if @controller.lease is some(lease) {
    @is_sound(lease.reply)
      and lease.reply.stamp.epoch == @controller.stamp.epoch
      and @requests.get(lease.reply.stamp)?.sent_at == lease.start
  }
  claim @saved_vetoes <= @vetoes.size
  claim every veto in @vetoes { veto.fresh_clears <= @fresh_clears_from(veto.device) }
  claim every index, veto in @vetoes {
    if @stands(veto) {
      @holds(@server.park.senders.get(veto.device), veto)
        and (index >= @saved_vetoes or @holds(@server.disk.row(veto.device), veto))
    }
  }
  claim every device: Name {
    @has_no_other_clear(@server.park.senders.get(device), device)
      and @has_no_other_clear(@server.disk.row(device), device)
  }

// A veto stands until a newer clear arrives from the same device. One from a quiet device also
// stands until that device's next fresh clear, whatever its stamp and whatever came before it.
spec fn World.stands(self, veto: Veto) -> Bool {
  if veto.was_quiet and veto.fresh_clears == @fresh_clears_from(veto.device) { return true }
  if @clears.get(veto.device) is some(clear) { clear <= veto.stamp } else { true }
}

fn World.fresh_clears_from(self, device: Name) -> Int { @fresh_clears.get(device) else 0 }

spec fn World.holds(self, record: Sender?, veto: Veto) -> Bool {
  record?.verdicts.get(@zone) is some(verdict)
    and verdict.wish is :forbid
    and verdict.stamp >= veto.stamp
}

spec fn World.has_no_other_clear(self, record: Sender?, device: Name) -> Bool {
  if record?.verdicts.get(@zone) is some(verdict) and verdict.wish is :allow {
    @clears.get(device) is some(clear) and verdict.stamp <= clear
  } else {
    true
  }
}

spec fn World.is_sound(self, reply: Reply) -> Bool {
  if reply.opens(@zone) {
    reply.lease <= 10s
      and @requests.get(reply.stamp) is some(request)
      and request.wishes.get(@zone) == :allow
      and @server.opened_at.get(@zone) is some(opened_at)
      and request.sent_at <= opened_at
      and every veto in @vetoes { not @stands(veto) or request.sent_at <= veto.heard_at }
  } else {
    true
  }
}

pub fn World.new(
  take zone: Name,
  take name: Name,
  take park_layout: Layout,
  now: MonotonicTime,
) -> World {
  World { zone, now, server: Server(park_layout, State(), now), controller: Controller(name, 0) }
}

pub fn World.is_watering(self) -> Bool { @controller.is_open(@zone, @now) }

spec fn World.is_told_to_wait(self) -> Bool {
  @controller.lease is some(lease) and lease.reply.valves.get(@zone) == :waiting
}

// Nobody forges the controller's heartbeats.
fn World.was_sent(self, heartbeat: Heartbeat) -> Bool {
  if heartbeat.role is not :control or heartbeat.sender != @controller.name { return true }
  @requests.get(heartbeat.stamp) is some(request) and request.wishes == heartbeat.wishes
}

// ## What can happen

pub fn World.wait_until(edit self, time: MonotonicTime) { @now = max(@now, time) }

pub fn World.send(edit self, wishes: Map<Name, Wish>) -> Heartbeat {
  heartbeat = @controller.send(wishes, @now)
  @requests[heartbeat.stamp] = Request { wishes, sent_at: @now }
  heartbeat
}

pub fn World.deliver_heartbeat(edit self, heartbeat: Heartbeat) -> Bool {
  if not @was_sent(heartbeat) { return false }
  said = @said_by_device(heartbeat)
  device = heartbeat.sender
  stamp = heartbeat.stamp
  was_quiet = @server.park.is_quiet(device, @now)
  fresh_clears = @fresh_clears_from(device)
  spec before = @server.park
  was_fresh = @server.hear(heartbeat, @now)
  prove every name: Name {
    verdict = @server.park.senders.get(name)?.verdicts.get(@zone)
    verdict == before.senders.get(name)?.verdicts.get(@zone)
      or (name == device and said is some(wish) and verdict?.wish == wish)
  }

  prove if said == :allow
      and @server.park.senders.get(device)?.verdicts.get(@zone) is some(verdict) {
    verdict.stamp == stamp or verdict == before.senders.get(device)?.verdicts.get(@zone)
  }

  match said {
    some(:forbid) => @vetoes.push(Veto { device, stamp, heard_at: @now, was_quiet, fresh_clears })
    some(:allow) => {
      @clears[device] = max(@clears.get(device) else stamp, stamp)
      if was_fresh { @fresh_clears[device] = fresh_clears + 1 }
    }
    none => {}
  }

  was_fresh
}

// What a safety heartbeat says about the zone, if the park file lists both it and the device.
fn World.said_by_device(self, heartbeat: Heartbeat) -> Wish? {
  listed = @server.park.layout
  is_listed = listed.safety_devices.has(heartbeat.sender) and listed.zones.has(@zone)
  if heartbeat.role is :safety and is_listed { heartbeat.wishes.get(@zone) } else { none }
}

// Staff may hurry this zone or any other.
pub fn World.hurry(edit self, zone: Name) { @server.hurry(zone, @now) }

pub fn World.save(edit self, outcome: SaveOutcome) {
  @server.save(outcome)
  if @server.park.is_saved() { @saved_vetoes = @vetoes.size }
}

fn World.save_all(edit self) {
  @server.save_all()
  @saved_vetoes = @vetoes.size
}

// Nothing here relies on the server's loop to pass the right `was_fresh`.
pub fn World.answer(edit self, heartbeat: Heartbeat, was_fresh: Bool) {
  spec before = @server
  answer = @server.answer(heartbeat, was_fresh, @now)
  prove @server.opened_at.get(@zone)
    == if answer.opens(@zone) { some(@now) } else { before.opened_at.get(@zone) }
  prove if answer.opens(@zone) { @server.park.may_run(@zone, @now) }
  match answer {
    :valves(valves) => @replies.push(Reply {
      name: heartbeat.sender,
      stamp: heartbeat.stamp,
      lease: lease_time,
      valves,
    })
    :noted(_) => @saved_vetoes = @vetoes.size
    :unsaved | :stale(_) | :unknown_sender => {}
  }
}

pub fn World.deliver_reply(edit self, index: Int) {
  if @replies.get(index) is some(reply) { @controller.receive(reply) }
}

pub fn World.restart_controller(edit self) { @controller.restart() }

pub fn World.restart_server(edit self, take park_layout: Layout) {
  @server.restart(park_layout, @now)
  @vetoes.truncate(@saved_vetoes)
}

// ## When nothing is lost

// One heartbeat goes to the server, and its reply comes back.
pub fn World.exchange(edit self, wishes: Map<Name, Wish>) {
  spec park = old @server.park
  spec before = old @controller
  spec is_ahead = if park.senders.get(before.name)?.latest is some(latest) {
    before.stamp >= latest
  } else {
    true
  }

  spec is_heard = is_ahead and park.layout.zones.get(old @zone) == before.name
  spec is_clear = every device: Name { not park.has_veto(device, old @zone) }
  spec should_run = wishes.get(old @zone) == :allow and is_clear

  // **The water then runs exactly when the controller asks for it, and nobody vetoes it,** unless
  // the zone is on a main and is told to wait.
  claim if is_heard { @is_watering() == (should_run and not @is_told_to_wait()) }
  claim if is_heard and @is_told_to_wait() { park.is_on_a_main(old @zone) }

  heartbeat = @send(wishes)
  was_fresh = @deliver_heartbeat(heartbeat)
  prove if is_heard { was_fresh }
  prove every name: Name {
    @server.park.has_veto(name, @zone) == park.has_veto(name, @zone)
  }

  @save_all()
  prove every name, sender in @server.park.senders {
    sender.vetoes(@zone) == park.has_veto(name, @zone)
  }

  prove is_clear == every _, sender in @server.park.senders { not sender.vetoes(@zone) }
  prove if is_heard { @server.park.may_run(@zone, @now) == should_run }
  @answer_promptly(heartbeat, was_fresh)
}

fn World.answer_promptly(edit self, heartbeat: Heartbeat, was_fresh: Bool) {
  spec park = old @server.park
  spec is_awaited = heartbeat.role is :control
    and heartbeat.sender == old @controller.name
    and heartbeat.stamp == old @controller.stamp
    and old @controller.sent_at == old @now
  spec is_current = was_fresh and park.senders.get(heartbeat.sender)?.latest == heartbeat.stamp

  claim if is_awaited and is_current and park.layout.zones.get(old @zone) == heartbeat.sender {
    @is_watering() == (park.may_run(old @zone, old @now) and not @is_told_to_wait())
      and (park.is_on_a_main(old @zone) or not @is_told_to_wait())
  }

  @answer(heartbeat, was_fresh)
  @deliver_reply(@replies.size - 1)
}
