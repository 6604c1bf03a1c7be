// All that the server knows about the park, and the rules that decide on each valve. Nothing here
// waits or reads the clock.
import ./heartbeat { Heartbeat, Name, Stamp }
import ./layout { Layout }
import ./sender { Sender }

// A sender is quiet once this long has passed since its last fresh heartbeat.
pub const timeout = 10s

// A fresh heartbeat, and when it arrived.
pub data Contact { heartbeat: Heartbeat, at: MonotonicTime }

pub type Park {
  pub readonly layout: Layout,
  pub readonly senders: Map<Name, Sender>,

  // Each sender's latest. These aren't saved, so after a restart every sender is quiet.
  pub readonly contacts: Map<Name, Contact> = Map(),
}

// Starts from the senders that were saved.
pub fn Park.new(take park_layout: Layout, take senders: Map<Name, Sender>) -> Park {
  Park { layout: park_layout, senders }
}

// Whether the park file lists the heartbeat's sender, in the role that it speaks in.
fn Park.knows(self, heartbeat: Heartbeat) -> Bool {
  @layout.role_of(heartbeat.sender) == heartbeat.role
}

// Takes in a heartbeat, and returns whether it was fresh.
pub fn Park.hear(edit self, heartbeat: Heartbeat, now: MonotonicTime) -> Bool {
  if not @knows(heartbeat) { return false }
  edit sender = @senders.get_or_insert(heartbeat.sender, Sender())
  is_fresh = sender.is_fresh(heartbeat.stamp)
  sender.hear(heartbeat, @layout)
  if is_fresh { @contacts[heartbeat.sender] = Contact { heartbeat, at: now } }
  is_fresh
}

// ## Valves

// Every case but the first is a reason to be closed.
pub type Valve = open | vetoed | quiet | idle | unknown

pub fn Park.is_quiet(self, name: Name, now: MonotonicTime) -> Bool {
  contact = @contacts.get(name) else return true
  now - contact.at >= timeout
}

// This includes senders that have left the park file, so that an edit there can't lift a veto.
pub fn Park.is_vetoed(self, zone: Name) -> Bool { @senders.any((_, sender) => sender.vetoes(zone)) }

pub fn Park.valve(self, zone: Name, now: MonotonicTime) -> Valve {
  controller = @layout.zones.get(zone) else return :unknown
  if @is_vetoed(zone) { return :vetoed }
  if @is_quiet(controller, now) { return :quiet }
  if @contacts[controller].heartbeat.asks_to_open(zone) { :open } else { :idle }
}

// ## Answers

// What the server holds for one safety device and one zone.
pub type Standing = veto | clear | unknown

pub type Answer =
  | valves(Map<Name, Valve>)
  | noted(Map<Name, Standing>)
  | stale(latest: Stamp)
  | unknown_sender

// Answers a heartbeat that `hear` has taken in. `was_fresh` is what that returned.
pub fn Park.answer(self, heartbeat: Heartbeat, was_fresh: Bool, now: MonotonicTime) -> Answer {
  if not @knows(heartbeat) { return :unknown_sender }
  sender = @senders.get(heartbeat.sender) else panic("the heartbeat was heard")
  if not was_fresh {
    return :stale(sender.latest else panic("the heartbeat was heard"))
  }

  match heartbeat.role {
    :control => :valves(@valves_for(heartbeat, now))
    :safety => :noted(@standings_for(heartbeat, sender))
  }
}

// Lists all of a controller's zones, and then any others that it named, so that it sees its
// mistake.
fn Park.valves_for(self, heartbeat: Heartbeat, now: MonotonicTime) -> Map<Name, Valve> {
  var valves = Map<Name, Valve>()
  for zone, controller in @layout.zones {
    if controller == heartbeat.sender { valves[zone] = @valve(zone, now) }
  }

  for zone, _ in heartbeat.wishes {
    if not valves.has(zone) { valves[zone] = :unknown }
  }

  valves
}

// Lists the zones that a device named, and then its other vetoes, which it may have forgotten.
fn Park.standings_for(self, heartbeat: Heartbeat, sender: Sender) -> Map<Name, Standing> {
  var standings = Map<Name, Standing>()
  for zone, _ in heartbeat.wishes {
    standings[zone] = if @layout.zones.has(zone) { :clear } else { :unknown }
  }

  for zone, _ in @layout.zones {
    if sender.vetoes(zone) { standings[zone] = :veto }
  }

  standings
}
