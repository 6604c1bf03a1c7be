// A controller that does what README.md asks of one, and no more.
import /src/heartbeat { Heartbeat, Name, Stamp, Wish }
import /src/valve { Valve }

// A `valves` reply. A controller ignores every other kind.
pub data Reply { name: Name, stamp: Stamp, lease: Duration, valves: Map<Name, Valve> }

// A zone that a reply leaves out is closed.
pub fn Reply.opens(self, zone: Name) -> Bool { @valves.get(zone) == :open }

// A reply that was obeyed, and when its heartbeat was sent.
pub data Lease { reply: Reply, start: MonotonicTime }

pub type Controller {
  pub readonly name: Name,

  // The last heartbeat's. Until this epoch has had one, `sent_at` is none.
  pub readonly stamp: Stamp,
  pub readonly sent_at: MonotonicTime? = none,
  pub readonly lease: Lease? = none,
}

pub fn Controller.new(take name: Name, epoch: u64) -> Controller {
  Controller { name, stamp: Stamp { epoch, number: 0 } }
}

// Only the epoch is saved, so the valves start closed.
pub fn Controller.restart(edit self) {
  claim @stamp.epoch > old @stamp.epoch

  self = Controller(@name, @stamp.epoch.checked_add(1) else panic("the epochs have run out"))
}

pub fn Controller.send(edit self, take wishes: Map<Name, Wish>, now: MonotonicTime) -> Heartbeat {
  @stamp.number = @stamp.number.checked_add(1) else panic("the numbers have run out")
  @sent_at = now
  Heartbeat { role: :control, sender: @name, stamp: @stamp, wishes }
}

pub fn Controller.receive(edit self, take reply: Reply) {
  start = @sent_at else return
  if reply.name == @name and reply.stamp == @stamp { @lease = Lease { reply, start } }
}

pub fn Controller.is_open(self, zone: Name, now: MonotonicTime) -> Bool {
  @lease is some(lease) and lease.reply.opens(zone) and now - lease.start < lease.reply.lease
}
