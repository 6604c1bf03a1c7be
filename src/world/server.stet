// The server across any number of saves, failures and restarts. It's made of the real park and the
// real store's state, and takes the steps that serve.stet takes, but in any order.
import /src/heartbeat { Heartbeat, Name }
import /src/layout { Layout }
import /src/park { Answer, Park }
import /src/saved { State }
import /src/sender { Sender, is_pruned_from, keeps_all_but_obsolete_clears, keeps_everything }

pub type Server {
  pub readonly park: Park,
  pub readonly disk: State,

  // The senders as they were at the last answer that opened a valve or noted a safety heartbeat,
  // or at the last restart if that was later.
  pub readonly answered: Map<Name, Sender> = Map(),

  // When each zone was last answered `open`. Unlike the park, this remembers across a restart.
  pub readonly opened_at: Map<Name, MonotonicTime> = Map(),
}
  // The disk is only behind the park about the senders that are due to be saved.
  claim every name: Name {
    keeps_all_but_obsolete_clears(@park.senders.get(name), @disk.row(name), name, @park.layout)
      and (@park.unsaved.has(name) or identical(@park.senders.get(name), @disk.row(name)))
  }

  // Whatever has failed since, nothing that such an answer rested on has been lost.
  claim every name: Name {
    keeps_everything(@disk.row(name), @answered.get(name))
      and keeps_everything(@park.senders.get(name), @answered.get(name))
  }

pub fn Server.new(take park_layout: Layout, take disk: State, now: MonotonicTime) -> Server {
  Server { park: Park(park_layout, disk.all_senders(), now), disk }
}

pub fn Server.hear(edit self, heartbeat: Heartbeat, now: MonotonicTime) -> Bool {
  @park.hear(heartbeat, now)
}

pub fn Server.hurry(edit self, zone: Name, now: MonotonicTime) { _ = @park.hurry(zone, now) }

// A save that fails or times out may still reach the disk.
pub type SaveOutcome = succeeded | failed | failed_but_written

// A large backlog takes several saves, and any of them may fail.
pub fn Server.save(edit self, outcome: SaveOutcome) {
  claim if @park.is_saved() { @disk.holds_exactly(@park.senders) }
  claim if outcome is :succeeded {
    @park.is_saved() or @park.unsaved.size < old @park.unsaved.size
  }

  senders = @park.next_save()
  prove @park.is_saved() or @park.unsaved.has(senders.key_at(0))
  if outcome is not :failed { @disk.put_senders(senders, @park.layout) }
  if outcome is :succeeded { @park.mark_saved(senders) }
}

// **Once the disk works, everything gets saved, however much is waiting.**
pub fn Server.save_all(edit self) {
  claim terminates
  claim @park.is_saved() and @disk.holds_exactly(@park.senders)

  while not @park.is_saved() {
    decreases @park.unsaved.size

    @save(:succeeded)
  }
}

pub fn Server.answer(
  edit self,
  heartbeat: Heartbeat,
  was_fresh: Bool,
  now: MonotonicTime,
) -> Answer {
  claim if is_promise(result) {
    @disk.holds_exactly(@park.senders) and identical(@answered, @park.senders)
  }

  claim every zone: Name {
    @opened_at.get(zone) == if result.opens(zone) { some(now) } else { (old @opened_at).get(zone) }
  }

  answer = @park.answer(heartbeat, was_fresh, now)
  if answer is :valves(valves) {
    for zone, valve in valves {
      if valve is :open { @opened_at[zone] = now }
    }
  }

  if is_promise(answer) { @answered = @park.senders }
  answer
}

// Whether the zone has been answered `open` in the last ten seconds.
pub spec fn Server.has_opened(self, zone: Name, now: MonotonicTime) -> Bool {
  @opened_at.get(zone) is some(time) and now - time < 10s
}

fn is_promise(answer: Answer) -> Bool {
  match answer {
    :valves(valves) => valves.any((_, valve) => valve is :open)
    :noted(_) => true
    :unsaved | :stale(_) | :unknown_sender => false
  }
}

// The server is stopped or killed, and starts again, perhaps with another park file.
pub fn Server.restart(edit self, take park_layout: Layout, now: MonotonicTime) {
  // It comes back knowing just what it knew of each sender, unless that was waiting to be saved.
  // All that it forgets is the clears whose device or zone isn't in the new park file.
  claim every name: Name {
    if not (old @park).unsaved.has(name) {
      is_pruned_from(@park.senders.get(name), (old @park).senders.get(name), name, park_layout)
    }
  }

  // Even a sender that was waiting comes back from a record that's as new as any answer.
  claim every name: Name {
    is_pruned_from(@park.senders.get(name), @disk.row(name), name, park_layout)
      and keeps_everything(@disk.row(name), (old @answered).get(name))
  }

  @park = Park(park_layout, @disk.all_senders(), now)
  @answered = @park.senders
}
