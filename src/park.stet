// All that the server knows about the park, and the rules that decide on each valve. Nothing here
// waits or reads the clock.
import ./heartbeat { Heartbeat, Name, Stamp }
import ./layout { Layout }
import ./sender { Sender }

pub type Park { pub readonly layout: Layout, pub readonly senders: Map<Name, Sender> }

// Starts from the senders that were saved.
pub fn Park.new(take park_layout: Layout, take senders: Map<Name, Sender>) -> Park {
  Park { layout: park_layout, senders }
}

// Takes in a heartbeat, and returns whether it was fresh.
pub fn Park.hear(edit self, heartbeat: Heartbeat) -> Bool {
  if not @layout.has_controller(heartbeat.sender) { return false }
  edit sender = @senders.get_or_insert(heartbeat.sender, Sender())
  is_fresh = sender.is_fresh(heartbeat.stamp)
  sender.hear(heartbeat)
  is_fresh
}

pub type Answer = valves | stale(latest: Stamp) | unknown_sender

// Answers a heartbeat that `hear` has taken in. `was_fresh` is what that returned.
pub fn Park.answer(self, heartbeat: Heartbeat, was_fresh: Bool) -> Answer {
  if not @layout.has_controller(heartbeat.sender) { return :unknown_sender }
  latest = @senders.get(heartbeat.sender)?.latest else panic("the heartbeat was heard")
  if was_fresh { :valves } else { :stale(latest) }
}
