// All that the server knows about the park. Its parts have the rules for hearing a heartbeat,
// saving it, deciding on each valve and answering. Nothing here waits or reads the clock.
import ./batching { fill_one_save, fits_one_save }
import ./heartbeat { Heartbeat, Name, Stamp }
import ./layout { Layout }
import ./line { Line }
import ./sender { Sender, Verdict, is_pruned_from, keeps_everything, newest, says }
import ./tally { Tally }
import ./timing { quiet_time }
import ./valve { Valve }

part park/hearing, park/saving, park/valves, park/answers

// What's kept of a fresh heartbeat.
pub data Contact {
  stamp: Stamp,
  at: MonotonicTime,
  asks_for: Set<Name>,  // Those of its sender's own zones that it asked to open.
}

pub type Park {
  pub readonly layout: Layout,
  pub readonly senders: Map<Name, Sender>,
  tally: Tally,

  // Each sender's latest. These aren't saved, so after a restart every sender is quiet.
  pub readonly contacts: Map<Name, Contact> = Map(),

  // The senders that have changed since they were last saved.
  pub readonly unsaved: Set<Name> = Set(),

  // One for each main. These aren't saved either.
  pub readonly lines: List<Line>,
}
  claim @tally.is_of(@senders)
  claim @lines.size == @layout.mains.size
  claim every at, line in @lines { identical(line.main, @layout.mains.value_at(at)) }

  // A line holds the very requests that stand, so no zone keeps a place that it has lost.
  claim every line in @lines {
    every member in line.members {
      member.place?.asked_at == asked_at(member.zone, @layout, @contacts, @tally)
    }
  }

  // The request that counts is always the newest one that has been heard from its sender.
  claim every name, contact in @contacts { @latest(name) == contact.stamp }

  // Whatever is sent, the contacts between them hold no more than the park's zones, once each.
  claim every name, contact in @contacts {
    every zone in contact.asks_for { @layout.zones.get(zone) == name }
  }

  // Of names that have left the park file, only stamps and vetoes take up room.
  claim every name: Name, zone: Name {
    if @verdict(name, zone)?.wish == :allow {
      @layout.safety_devices.has(name) and @layout.zones.has(zone)
    }
  }

  // Once the server has started, nothing that's known of a sender goes back or is forgotten.
  claim every method {
    every name: Name {
      keeps_everything(@senders.get(name), (old @senders).get(name))
    }
  }

spec fn Park.latest(self, name: Name) -> Stamp? { @senders.get(name)?.latest }

spec fn Park.verdict(self, name: Name, zone: Name) -> Verdict? {
  @senders.get(name)?.verdicts.get(zone)
}

pub fn Park.has_veto(self, name: Name, zone: Name) -> Bool {
  @senders.get(name) is some(sender) and sender.vetoes(zone)
}

spec fn Park.has_cleared_since(self, name: Name, zone: Name, stamp: Stamp) -> Bool {
  @senders.get(name) is some(sender) and sender.has_cleared_since(zone, stamp)
}

// Whether it has every saved stamp and veto, and every clear whose device and zone are listed.
pub spec fn Park.starts_from(self, saved: Map<Name, Sender>) -> Bool {
  every name: Name {
    is_pruned_from(@senders.get(name), saved.get(name), name, @layout)
  }
}

// Starts from the senders that were saved. Any that lose a clear are due to be saved again.
pub fn Park.new(
  take park_layout: Layout,
  take senders: Map<Name, Sender>,
  now: MonotonicTime,
) -> Park {
  claim result.starts_from(old senders)
  claim every name: Name {
    result.unsaved.has(name) == not identical(result.senders.get(name), (old senders).get(name))
  }

  claim identical(result.layout, old park_layout)

  // No zone is open after a restart, until a heartbeat arrives.
  claim result.contacts.is_empty()
  claim every line in result.lines { line.started_at == now and line.has_room_for_turns(now) }

  var unsaved = Set<Name>()
  for name, edit sender in senders {
    if sender.prune(name, park_layout) { unsaved.add(name) }
  }

  lines = park_layout.mains.map((name, main) => Line(name, main, park_layout, now))
  Park { layout: park_layout, tally: Tally(senders), senders, unsaved, lines }
}

// Whether the park file lists the heartbeat's sender, in the role that it speaks in.
fn Park.knows(self, heartbeat: Heartbeat) -> Bool {
  claim result == match heartbeat.role {
    :control => any _, controller in @layout.zones { controller == heartbeat.sender }
    :safety => @layout.safety_devices.has(heartbeat.sender)
  }

  @layout.role_of(heartbeat.sender) == heartbeat.role
}
