// What a heartbeat's sender is told, once the server has tried to save it.
part of park

// What the server holds for one safety device and one zone.
pub type Standing = veto | clear | unknown

pub type Answer =
  | valves(Map<Name, Valve>)
  | noted(Map<Name, Standing>)
  | unsaved
  | stale(latest: Stamp)
  | unknown_sender

pub spec fn Answer.opens(self, zone: Name) -> Bool {
  self is :valves(valves) and valves.get(zone) == :open
}

// Answers a heartbeat that `hear` has taken in. `was_fresh` is what that returned. If a newer one
// has been heard since, only that gets a full answer. Each `open` reserves its zone's flow,
// and may begin its turn.
pub fn Park.answer(edit self, heartbeat: Heartbeat, was_fresh: Bool, now: MonotonicTime) -> Answer {
  spec is_current = (old self).knows(heartbeat)
    and was_fresh
    and (old self).latest(heartbeat.sender) == heartbeat.stamp

  // A controller is told to open a zone exactly when it's the controller's own, it may run, its
  // main has room, and the heartbeat is the newest.
  claim every zone: Name {
    result.opens(zone)
      == (is_current
        and heartbeat.role is :control
        and @layout.zones.get(zone) == heartbeat.sender
        and @may_run(zone, now)
        and (old self).has_room(zone, now))
  }

  // If all that's missing is the room, it's told to wait. That only happens on a main.
  claim every zone: Name {
    if result is :valves(valves) {
      (valves.get(zone) == :waiting)
        == (@layout.zones.get(zone) == heartbeat.sender
          and @may_run(zone, now)
          and @is_on_a_main(zone)
          and valves.get(zone) != :open)
    }
  }

  // Each `open` on a main is reserved, and is only given if the main can carry all that's reserved.
  claim every at, line in @lines {
    before = (old @lines)[at]
    line.started_at == before.started_at and every index, member in line.members {
      if result.opens(member.zone) {
        member.opened_at == now
          and now - line.started_at >= 10s
          and line.reserved(now) <= line.main.capacity
      } else {
        member.opened_at == before.members[index].opened_at
      }
    }
  }

  // No `open` takes the room of a zone whose turn has begun.
  claim every at, line in @lines {
    if (old @lines)[at].has_room_for_turns(now) { line.has_room_for_turns(now) }
  }

  claim identical(self, Park { ..old self, lines: @lines })

  claim (result is :valves(_)) == (is_current and heartbeat.role is :control)
  claim (result is :noted(_)) == (is_current and heartbeat.role is :safety and @unsaved.is_empty())

  // Any other heartbeat from a listed sender is told where that sender has got to.
  claim (result is :stale(_)) == (@knows(heartbeat) and not is_current)
  claim if result is :stale(stamp) { @latest(heartbeat.sender) == stamp }

  // A device is told of just those vetoes on the park's zones that the server holds for it.
  claim every zone: Name {
    if result is :noted(standings) {
      (standings.get(zone) == :veto)
        == (@layout.zones.has(zone) and @has_veto(heartbeat.sender, zone))
    }
  }

  if not @knows(heartbeat) { return :unknown_sender }
  sender = @senders.get(heartbeat.sender) else panic("the heartbeat was heard")
  latest = sender.latest else panic("the heartbeat was heard")
  if not was_fresh or heartbeat.stamp != latest { return :stale(latest) }

  match heartbeat.role {
    :control => {
      valves = @valves_for(heartbeat, now)
      for edit line in @lines { line.reserve(now, valves) }
      :valves(valves)
    }
    :safety => if @is_saved() { :noted(@standings_for(heartbeat, sender)) } else { :unsaved }
  }
}

// Lists all of a controller's zones, and then any others that it named, so that it sees its
// mistake.
fn Park.valves_for(self, heartbeat: Heartbeat, now: MonotonicTime) -> Map<Name, Valve> {
  claim every zone: Name {
    (result.get(zone) == :open)
      == (@layout.zones.get(zone) == heartbeat.sender
        and @may_run(zone, now)
        and @has_room(zone, now))
  }

  claim every zone: Name {
    (result.get(zone) == :waiting)
      == (@layout.zones.get(zone) == heartbeat.sender
        and @may_run(zone, now)
        and not @has_room(zone, now))
  }

  var valves = Map<Name, Valve>()
  for zone, controller in @layout.zones {
    if controller == heartbeat.sender { valves[zone] = @valve(zone, now) }
  }

  for zone, _ in heartbeat.wishes {
    if not valves.has(zone) { valves[zone] = :unknown }
  }

  valves
}

// Lists the zones that a device named, and then its other vetoes, which it may have forgotten.
fn Park.standings_for(self, heartbeat: Heartbeat, sender: Sender) -> Map<Name, Standing> {
  claim every zone: Name {
    (result.get(zone) == :veto) == (@layout.zones.has(zone) and sender.vetoes(zone))
  }

  var standings = Map<Name, Standing>()
  for zone, _ in heartbeat.wishes {
    invariant every other: Name { standings.get(other) != :veto }

    standings[zone] = if @layout.zones.has(zone) { :clear } else { :unknown }
  }

  for zone, _ in @layout.zones {
    if sender.vetoes(zone) { standings[zone] = :veto }
  }

  standings
}
