// What a heartbeat changes as it arrives.
part of park

// Takes in a heartbeat, and returns whether it was fresh.
pub fn Park.hear(edit self, heartbeat: Heartbeat, now: MonotonicTime) -> Bool {
  spec name = heartbeat.sender
  spec is_newest = if (old self).latest(name) is some(latest) {
    heartbeat.stamp > latest
  } else {
    true
  }

  // Nothing fresh has come in its name for ten seconds, or since the server started.
  spec was_quiet = not ((old @contacts).get(name) is some(last) and now - last.at < 10s)

  claim result == (@knows(heartbeat) and is_newest)
  claim identical(@layout, old @layout)
  claim if result {
    @contacts.get(name) is some(contact)
      and contact.stamp == heartbeat.stamp
      and contact.at == now
      and every zone: Name {
        contact.asks_for.has(zone)
          == (heartbeat.role is :control
            and heartbeat.wishes.get(zone) == :allow
            and @layout.zones.get(zone) == name)
      }
  } else {
    identical(@contacts, old @contacts) and @latest(name) == (old self).latest(name)
  }

  // One sender can't affect what's held for another.
  claim every other: Name {
    if other != name {
      identical(@senders.get(other), (old @senders).get(other))
        and identical(@contacts.get(other), (old @contacts).get(other))
    }
  }

  // A fresh veto always counts.
  claim every zone: Name {
    if result and says(heartbeat, :forbid, zone, @layout) { @has_veto(name, zone) }
  }

  // So does any other, except when its device is live and has cleared the zone since.
  claim every zone: Name {
    if @knows(heartbeat) and says(heartbeat, :forbid, zone, @layout) {
      @has_veto(name, zone)
          == (was_quiet or not (old self).has_cleared_since(name, zone, heartbeat.stamp))
        and @verdict(name, zone) is some(verdict)
        and verdict.stamp >= heartbeat.stamp
    }
  }

  // A fresh clear is held against older vetoes, until a veto is placed again.
  claim every zone: Name, stamp: Stamp {
    if not @has_veto(name, zone) {
      @has_cleared_since(name, zone, stamp)
        == ((old self).has_cleared_since(name, zone, stamp)
          or (result and says(heartbeat, :allow, zone, @layout) and heartbeat.stamp > stamp))
    }
  }

  // There's no veto or clear that a listed device didn't send.
  claim every zone: Name {
    @verdict(name, zone) == (old self).verdict(name, zone)
      or (@knows(heartbeat)
        and @verdict(name, zone) is some(verdict)
        and verdict.stamp == newest(heartbeat.stamp, (old self).verdict(name, zone))
        and says(heartbeat, verdict.wish, zone, @layout))
  }

  // A veto ends exactly when its own sender clears the zone in a fresh heartbeat.
  claim every device: Name, zone: Name {
    if (old self).has_veto(device, zone) {
      @has_veto(device, zone)
        == not (result and device == name and says(heartbeat, :allow, zone, @layout))
    }
  }

  // A late or repeated heartbeat lets no more zones run, either now or at any later time. Its veto
  // may still make room on a main.
  claim every zone: Name, time: MonotonicTime {
    if not result and @may_run(zone, time) { (old self).may_run(zone, time) }
  }

  // Nor does one that has only vetoes, which is all that's heard of a malformed one.
  claim every zone: Name, time: MonotonicTime {
    if heartbeat.only_vetoes() and @may_run(zone, time) { (old self).may_run(zone, time) }
  }

  // No heartbeat changes what's reserved.
  claim every at, line in @lines { line.has_reservations_of((old @lines)[at]) }

  // Nor does one end a turn early, or take the room of a zone whose turn has begun.
  claim every at, line in @lines {
    before = (old @lines)[at]
    (line.has_turns_of(before) or identical(line, before))
      and (line.has_room_for_turns(now) or not before.has_room_for_turns(now))
  }

  // Whatever changes is due to be saved.
  claim every other: Name {
    @unsaved.has(other)
      or (not (old @unsaved).has(other)
        and identical(@senders.get(other), (old @senders).get(other)))
  }

  if not @knows(heartbeat) { return false }
  before = @senders.get(heartbeat.sender) else Sender()
  is_fresh = before.is_fresh(heartbeat.stamp)
  var after = copy before
  after.hear(heartbeat, @layout, @is_quiet(heartbeat.sender, now))
  if after != before {
    @tally.remove(before)
    @tally.add(after)
    @senders[heartbeat.sender] = after
    @unsaved.add(heartbeat.sender)
  }

  if is_fresh {
    asks_for = requested_zones(heartbeat, @layout)
    @contacts[heartbeat.sender] = Contact { stamp: heartbeat.stamp, at: now, asks_for }
  }

  for edit line in @lines {
    line.update(zone => asked_at(zone, @layout, @contacts, @tally))
  }

  is_fresh
}

fn requested_zones(heartbeat: Heartbeat, park_layout: Layout) -> Set<Name> {
  claim every zone: Name {
    result.has(zone)
      == (heartbeat.role is :control
        and heartbeat.wishes.get(zone) == :allow
        and park_layout.zones.get(zone) == heartbeat.sender)
  }

  var zones = Set<Name>()
  if heartbeat.role is not :control { return zones }
  for zone, wish in heartbeat.wishes {
    if wish is :allow and park_layout.zones.get(zone) == heartbeat.sender { zones.add(zone) }
  }

  zones
}

// When a zone's controller was last heard, if it asked for water then, and nobody vetoes the zone.
fn asked_at(
  zone: Name,
  park_layout: Layout,
  contacts: Map<Name, Contact>,
  tally: Tally,
) -> MonotonicTime? {
  claim result
    == if park_layout.zones.get(zone) is some(controller)
        and contacts.get(controller) is some(last)
        and last.asks_for.has(zone)
        and tally.vetoes_on(zone) == 0 {
          some(last.at)
        } else {
          none
        }

  contact = try contacts.get(try park_layout.zones.get(zone))
  if contact.asks_for.has(zone) and tally.vetoes_on(zone) == 0 { contact.at } else { none }
}
