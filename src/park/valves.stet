// Whether a zone gets water now, and why not.
part of park

// **Watering.** A zone may run if nobody vetoes it, its own controller asked for that less than ten
// seconds ago, and everything is saved.
pub spec fn Park.may_run(self, zone: Name, now: MonotonicTime) -> Bool {
  @layout.zones.get(zone) is some(controller)
    and @contacts.get(controller) is some(contact)
    and contact.asks_for.has(zone)
    and now - contact.at < 10s
    and @unsaved.is_empty()
    and every _, sender in @senders { not sender.vetoes(zone) }
}

pub fn Park.is_quiet(self, name: Name, now: MonotonicTime) -> Bool {
  contact = @contacts.get(name) else return true
  now - contact.at >= quiet_time
}

// This includes senders that have left the park file, so that an edit there can't lift a veto.
pub fn Park.is_vetoed(self, zone: Name) -> Bool {
  claim result == any _, sender in @senders { sender.vetoes(zone) }

  @tally.vetoes_on(zone) > 0
}

pub spec fn Park.is_on_a_main(self, zone: Name) -> Bool {
  any _, main in @layout.mains { main.flows.has(zone) }
}

// A zone that may run still has to wait for room on its main, if it's on one.
pub fn Park.has_room(self, zone: Name, now: MonotonicTime) -> Bool {
  claim result or @is_on_a_main(zone)

  @lines.all(line => line.has_room(zone, now))
}

pub fn Park.valve(self, zone: Name, now: MonotonicTime) -> Valve {
  claim (result is :open) == (@may_run(zone, now) and @has_room(zone, now))
  claim (result is :waiting) == (@may_run(zone, now) and not @has_room(zone, now))

  controller = @layout.zones.get(zone) else return :unknown
  if @is_vetoed(zone) { return :vetoed }
  if @is_quiet(controller, now) { return :quiet }
  if not @contacts[controller].asks_for.has(zone) { return :idle }

  // Water mustn't run on a state that a restart would forget.
  if not @is_saved() { return :unsaved }
  if @has_room(zone, now) { :open } else { :waiting }
}

// Moves a zone up its main's line, and returns which of `lines` that is, or none if it's in none.
pub fn Park.hurry(edit self, zone: Name, now: MonotonicTime) -> Size? {
  claim identical(self, Park { ..old self, lines: @lines })
  claim if result is some(at) { at < @lines.size } else { identical(self, old self) }

  // It reserves nothing, begins or ends no turn, and takes no room from a turn that has begun.
  claim every at, line in @lines {
    before = (old @lines)[at]
    line.has_places_of(before)
      and (line.has_room_for_turns(now) or not before.has_room_for_turns(now))
  }

  at = try @lines.find_where(line => line.has(zone, now))
  @lines[at].hurry(zone, now)
  at
}
