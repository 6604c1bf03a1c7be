// What the server has to remember about one sender, even across a restart.
import server/store
import ./heartbeat { Heartbeat, Stamp }

pub type Sender { pub readonly latest: Stamp? = none }
pub Sender is store.Row, Equal

pub fn Sender.new() -> Sender { Sender {} }

// A heartbeat is fresh if it's newer than every other that has arrived. Any other is stale.
pub fn Sender.is_fresh(self, stamp: Stamp) -> Bool {
  if @latest is some(latest) { stamp > latest } else { true }
}

pub fn Sender.hear(edit self, heartbeat: Heartbeat) {
  if @is_fresh(heartbeat.stamp) { @latest = heartbeat.stamp }
}
