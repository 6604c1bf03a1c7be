// All that the server knows about the park, and the rules that decide on each valve. Nothing here
// waits or reads the clock.
import ./heartbeat { Heartbeat, Name, Stamp }
import ./sender { Sender }

pub type Park { pub readonly senders: Map<Name, Sender> }

// Starts from the senders that were saved.
pub fn Park.new(take senders: Map<Name, Sender>) -> Park { Park { senders } }

// Takes in a heartbeat, and returns whether it was fresh.
pub fn Park.hear(edit self, heartbeat: Heartbeat) -> Bool {
  edit sender = @senders.get_or_insert(heartbeat.sender, Sender())
  is_fresh = sender.is_fresh(heartbeat.stamp)
  sender.hear(heartbeat)
  is_fresh
}

pub type Answer = valves | stale(latest: Stamp)

// Answers a heartbeat that `hear` has taken in. `was_fresh` is what that returned.
pub fn Park.answer(self, heartbeat: Heartbeat, was_fresh: Bool) -> Answer {
  latest = @senders.get(heartbeat.sender)?.latest else panic("the heartbeat was heard")
  if was_fresh { :valves } else { :stale(latest) }
}
