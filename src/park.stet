// All that the server knows about the park, and the rules that decide on each valve. Nothing here
// waits or reads the clock.
import ./batching { fill_one_save, fits_one_save }
import ./heartbeat { Heartbeat, Name, Stamp }
import ./layout { Layout }
import ./line { Line }
import ./sender { Sender, Verdict, follows, is_pruned_from, newest, says }
import ./tally { Tally }
import ./timing { quiet_time }
import ./valve { Valve }

// What's kept of a fresh heartbeat.
pub data Contact {
  stamp: Stamp,
  at: MonotonicTime,
  asks_for: Set<Name>,  // Those of its sender's own zones that it asked to open.
}

pub type Park {
  pub readonly layout: Layout,
  pub readonly senders: Map<Name, Sender>,
  tally: Tally,

  // Each sender's latest. These aren't saved, so after a restart every sender is quiet.
  pub readonly contacts: Map<Name, Contact> = Map(),

  // The senders that have changed since they were last saved.
  pub readonly unsaved: Set<Name> = Set(),

  // One for each main. These aren't saved either.
  pub readonly lines: List<Line>,
}
  claim @tally.is_of(@senders)
  claim @lines.size == @layout.mains.size
  claim every at, line in @lines { identical(line.main, @layout.mains.value_at(at)) }

  // A line holds the very requests that stand, so no zone keeps a place that it has lost.
  claim every line in @lines {
    every member in line.members {
      member.place?.asked_at == asked_at(member.zone, @layout, @contacts, @tally)
    }
  }

  // The request that counts is always the newest one that has been heard from its sender.
  claim every name, contact in @contacts { @latest(name) == contact.stamp }

  // Whatever is sent, the contacts between them hold no more than the park's zones, once each.
  claim every name, contact in @contacts {
    every zone in contact.asks_for { @layout.zones.get(zone) == name }
  }

  // Of names that have left the park file, only stamps and vetoes take up room.
  claim every name: Name, zone: Name {
    if @verdict(name, zone)?.wish == :allow {
      @layout.safety_devices.has(name) and @layout.zones.has(zone)
    }
  }

  // Once the server has started, nothing that's known of a sender goes back or is forgotten.
  claim every method {
    every name: Name { follows(@senders.get(name), (old @senders).get(name)) }
  }

spec fn Park.latest(self, name: Name) -> Stamp? { @senders.get(name)?.latest }

spec fn Park.verdict(self, name: Name, zone: Name) -> Verdict? {
  @senders.get(name)?.verdicts.get(zone)
}

pub fn Park.has_veto(self, name: Name, zone: Name) -> Bool {
  @senders.get(name) is some(sender) and sender.vetoes(zone)
}

spec fn Park.has_cleared_since(self, name: Name, zone: Name, stamp: Stamp) -> Bool {
  @senders.get(name) is some(sender) and sender.has_cleared_since(zone, stamp)
}

// Whether it has every saved stamp and veto, and every clear whose device and zone are listed.
pub spec fn Park.starts_from(self, saved: Map<Name, Sender>) -> Bool {
  every name: Name {
    is_pruned_from(@senders.get(name), saved.get(name), name, @layout)
  }
}

// Starts from the senders that were saved. Any that lose a clear are due to be saved again.
pub fn Park.new(
  take park_layout: Layout,
  take senders: Map<Name, Sender>,
  now: MonotonicTime,
) -> Park {
  claim result.starts_from(old senders)
  claim every name: Name {
    result.unsaved.has(name) == not identical(result.senders.get(name), (old senders).get(name))
  }

  claim identical(result.layout, old park_layout)

  // No zone is open after a restart, until a heartbeat arrives.
  claim result.contacts.is_empty()
  claim every line in result.lines { line.started_at == now and line.has_room_for_turns(now) }

  var unsaved = Set<Name>()
  for name, edit sender in senders {
    if sender.prune(name, park_layout) { unsaved.add(name) }
  }

  lines = park_layout.mains.map((name, main) => Line(name, main, park_layout, now))
  Park { layout: park_layout, tally: Tally(senders), senders, unsaved, lines }
}

// Whether the park file lists the heartbeat's sender, in the role that it speaks in.
fn Park.knows(self, heartbeat: Heartbeat) -> Bool {
  claim result == match heartbeat.role {
    :control => any _, controller in @layout.zones { controller == heartbeat.sender }
    :safety => @layout.safety_devices.has(heartbeat.sender)
  }

  @layout.role_of(heartbeat.sender) == heartbeat.role
}

// Takes in a heartbeat, and returns whether it was fresh.
pub fn Park.hear(edit self, heartbeat: Heartbeat, now: MonotonicTime) -> Bool {
  spec name = heartbeat.sender
  spec is_newest = if (old self).latest(name) is some(latest) {
    heartbeat.stamp > latest
  } else {
    true
  }

  // Nothing fresh has come in its name for ten seconds, or since the server started.
  spec was_quiet = not ((old @contacts).get(name) is some(last) and now - last.at < 10s)

  claim result == (@knows(heartbeat) and is_newest)
  claim identical(@layout, old @layout)
  claim if result {
    @contacts.get(name) is some(contact)
      and contact.stamp == heartbeat.stamp
      and contact.at == now
      and every zone: Name {
        contact.asks_for.has(zone)
          == (heartbeat.role is :control
            and heartbeat.wishes.get(zone) == :allow
            and @layout.zones.get(zone) == name)
      }
  } else {
    identical(@contacts, old @contacts) and @latest(name) == (old self).latest(name)
  }

  // One sender can't affect what's held for another.
  claim every other: Name {
    if other != name {
      identical(@senders.get(other), (old @senders).get(other))
        and identical(@contacts.get(other), (old @contacts).get(other))
    }
  }

  // A fresh veto always counts.
  claim every zone: Name {
    if result and says(heartbeat, :forbid, zone, @layout) { @has_veto(name, zone) }
  }

  // So does any other, except when its device is live and has cleared the zone since.
  claim every zone: Name {
    if @knows(heartbeat) and says(heartbeat, :forbid, zone, @layout) {
      @has_veto(name, zone)
          == (was_quiet or not (old self).has_cleared_since(name, zone, heartbeat.stamp))
        and @verdict(name, zone) is some(verdict)
        and verdict.stamp >= heartbeat.stamp
    }
  }

  // A fresh clear is held against older vetoes, until a veto is placed again.
  claim every zone: Name, stamp: Stamp {
    if not @has_veto(name, zone) {
      @has_cleared_since(name, zone, stamp)
        == ((old self).has_cleared_since(name, zone, stamp)
          or (result and says(heartbeat, :allow, zone, @layout) and heartbeat.stamp > stamp))
    }
  }

  // There's no veto or clear that a listed device didn't send.
  claim every zone: Name {
    @verdict(name, zone) == (old self).verdict(name, zone)
      or (@knows(heartbeat)
        and @verdict(name, zone) is some(verdict)
        and verdict.stamp == newest(heartbeat.stamp, (old self).verdict(name, zone))
        and says(heartbeat, verdict.wish, zone, @layout))
  }

  // A veto ends exactly when its own sender clears the zone in a fresh heartbeat.
  claim every device: Name, zone: Name {
    if (old self).has_veto(device, zone) {
      @has_veto(device, zone)
        == not (result and device == name and says(heartbeat, :allow, zone, @layout))
    }
  }

  // A late or repeated heartbeat lets no more zones run, either now or at any later time. Its veto
  // may still make room on a main.
  claim every zone: Name, time: MonotonicTime {
    if not result and @may_run(zone, time) { (old self).may_run(zone, time) }
  }

  // Nor does one that has only vetoes, which is all that's heard of a malformed one.
  claim every zone: Name, time: MonotonicTime {
    if heartbeat.only_vetoes() and @may_run(zone, time) { (old self).may_run(zone, time) }
  }

  // No heartbeat changes what's reserved.
  claim every at, line in @lines { line.has_reservations_of((old @lines)[at]) }

  // Nor does one end a turn early, or take the room of a zone whose turn has begun.
  claim every at, line in @lines {
    before = (old @lines)[at]
    (line.has_turns_of(before) or identical(line, before))
      and (line.has_room_for_turns(now) or not before.has_room_for_turns(now))
  }

  // Whatever changes is due to be saved.
  claim every other: Name {
    @unsaved.has(other)
      or (not (old @unsaved).has(other)
        and identical(@senders.get(other), (old @senders).get(other)))
  }

  if not @knows(heartbeat) { return false }
  before = @senders.get(heartbeat.sender) else Sender()
  is_fresh = before.is_fresh(heartbeat.stamp)
  var after = copy before
  after.hear(heartbeat, @layout, @is_quiet(heartbeat.sender, now))
  if after != before {
    @tally.remove(before)
    @tally.add(after)
    @senders[heartbeat.sender] = after
    @unsaved.add(heartbeat.sender)
  }

  if is_fresh {
    asks_for = requested_zones(heartbeat, @layout)
    @contacts[heartbeat.sender] = Contact { stamp: heartbeat.stamp, at: now, asks_for }
  }

  for edit line in @lines {
    line.update(zone => asked_at(zone, @layout, @contacts, @tally))
  }

  is_fresh
}

fn requested_zones(heartbeat: Heartbeat, park_layout: Layout) -> Set<Name> {
  claim every zone: Name {
    result.has(zone)
      == (heartbeat.role is :control
        and heartbeat.wishes.get(zone) == :allow
        and park_layout.zones.get(zone) == heartbeat.sender)
  }

  var zones = Set<Name>()
  if heartbeat.role is not :control { return zones }
  for zone, wish in heartbeat.wishes {
    if wish is :allow and park_layout.zones.get(zone) == heartbeat.sender { zones.add(zone) }
  }

  zones
}

// When a zone's controller was last heard, if it asked for water then, and nobody vetoes the zone.
fn asked_at(
  zone: Name,
  park_layout: Layout,
  contacts: Map<Name, Contact>,
  tally: Tally,
) -> MonotonicTime? {
  claim result
    == if park_layout.zones.get(zone) is some(controller)
        and contacts.get(controller) is some(last)
        and last.asks_for.has(zone)
        and tally.vetoes_on(zone) == 0 {
          some(last.at)
        } else {
          none
        }

  contact = try contacts.get(try park_layout.zones.get(zone))
  if contact.asks_for.has(zone) and tally.vetoes_on(zone) == 0 { contact.at } else { none }
}

// ## Saving

pub fn Park.is_saved(self) -> Bool { @unsaved.is_empty() }

// Whether each of these senders is waiting to be saved, and is just as the park has it.
pub spec fn Park.has_unsaved(self, senders: Map<Name, Sender>) -> Bool {
  every name: Name {
    if senders.has(name) {
      @unsaved.has(name) and identical(senders.get(name), @senders.get(name))
    }
  }
}

// As many of the unsaved senders as one save can take.
pub fn Park.next_save(self) -> Map<Name, Sender> {
  claim @has_unsaved(result) and fits_one_save(result)
  claim result.is_empty() == @unsaved.is_empty()

  fill_one_save(@unsaved, @senders)
}

// Call this once the senders from `next_save` are on disk.
pub fn Park.mark_saved(edit self, senders: Map<Name, Sender>) {
  claim identical(self, Park { ..old self, unsaved: @unsaved })
  claim every name: Name {
    @unsaved.has(name) == ((old @unsaved).has(name) and not senders.has(name))
  }

  claim every name, _ in senders {
    if (old @unsaved).has(name) { @unsaved.size < old @unsaved.size }
  }

  for name, _ in senders { @unsaved.swap_remove(name) }
}

// ## Valves

// **Watering.** A zone may run if nobody vetoes it, its own controller asked for that less than ten
// seconds ago, and everything is saved.
pub spec fn Park.may_run(self, zone: Name, now: MonotonicTime) -> Bool {
  @layout.zones.get(zone) is some(controller)
    and @contacts.get(controller) is some(contact)
    and contact.asks_for.has(zone)
    and now - contact.at < 10s
    and @unsaved.is_empty()
    and every _, sender in @senders { not sender.vetoes(zone) }
}

pub fn Park.is_quiet(self, name: Name, now: MonotonicTime) -> Bool {
  contact = @contacts.get(name) else return true
  now - contact.at >= quiet_time
}

// This includes senders that have left the park file, so that an edit there can't lift a veto.
pub fn Park.is_vetoed(self, zone: Name) -> Bool {
  claim result == any _, sender in @senders { sender.vetoes(zone) }

  @tally.vetoes_on(zone) > 0
}

pub spec fn Park.is_on_a_main(self, zone: Name) -> Bool {
  any _, main in @layout.mains { main.flows.has(zone) }
}

// A zone that may run still has to wait for room on its main, if it's on one.
pub fn Park.has_room(self, zone: Name, now: MonotonicTime) -> Bool {
  claim result or @is_on_a_main(zone)

  @lines.all(line => line.has_room(zone, now))
}

pub fn Park.valve(self, zone: Name, now: MonotonicTime) -> Valve {
  claim (result is :open) == (@may_run(zone, now) and @has_room(zone, now))
  claim (result is :waiting) == (@may_run(zone, now) and not @has_room(zone, now))

  controller = @layout.zones.get(zone) else return :unknown
  if @is_vetoed(zone) { return :vetoed }
  if @is_quiet(controller, now) { return :quiet }
  if not @contacts[controller].asks_for.has(zone) { return :idle }

  // Water mustn't run on a state that a restart would forget.
  if not @is_saved() { return :unsaved }
  if @has_room(zone, now) { :open } else { :waiting }
}

// Moves a zone up its main's line, and returns which of `lines` that is, or none if it's in none.
pub fn Park.hurry(edit self, zone: Name, now: MonotonicTime) -> Size? {
  claim identical(self, Park { ..old self, lines: @lines })
  claim if result is some(at) { at < @lines.size } else { identical(self, old self) }

  // It reserves nothing, begins or ends no turn, and takes no room from a turn that has begun.
  claim every at, line in @lines {
    before = (old @lines)[at]
    line.has_places_of(before)
      and (line.has_room_for_turns(now) or not before.has_room_for_turns(now))
  }

  at = try @lines.find_where(line => line.has(zone, now))
  @lines[at].hurry(zone, now)
  at
}

// ## Answers

// What the server holds for one safety device and one zone.
pub type Standing = veto | clear | unknown

pub type Answer =
  | valves(Map<Name, Valve>)
  | noted(Map<Name, Standing>)
  | unsaved
  | stale(latest: Stamp)
  | unknown_sender

pub spec fn Answer.opens(self, zone: Name) -> Bool {
  self is :valves(valves) and valves.get(zone) == :open
}

// Answers a heartbeat that `hear` has taken in. `was_fresh` is what that returned. If a newer one
// has been heard since, only that gets a full answer. Each `open` reserves its zone's flow,
// and may begin its turn.
pub fn Park.answer(edit self, heartbeat: Heartbeat, was_fresh: Bool, now: MonotonicTime) -> Answer {
  spec is_current = (old self).knows(heartbeat)
    and was_fresh
    and (old self).latest(heartbeat.sender) == heartbeat.stamp

  // A controller is told to open a zone exactly when it's the controller's own, it may run, its
  // main has room, and the heartbeat is the newest.
  claim every zone: Name {
    result.opens(zone)
      == (is_current
        and heartbeat.role is :control
        and @layout.zones.get(zone) == heartbeat.sender
        and @may_run(zone, now)
        and (old self).has_room(zone, now))
  }

  // If all that's missing is the room, it's told to wait. That only happens on a main.
  claim every zone: Name {
    if result is :valves(valves) {
      (valves.get(zone) == :waiting)
        == (@layout.zones.get(zone) == heartbeat.sender
          and @may_run(zone, now)
          and @is_on_a_main(zone)
          and valves.get(zone) != :open)
    }
  }

  // Each `open` on a main is reserved, and is only given if the main can carry all that's reserved.
  claim every at, line in @lines {
    before = (old @lines)[at]
    line.started_at == before.started_at and every index, member in line.members {
      if result.opens(member.zone) {
        member.opened_at == now
          and now - line.started_at >= 10s
          and line.reserved(now) <= line.main.capacity
      } else {
        member.opened_at == before.members[index].opened_at
      }
    }
  }

  // No `open` takes the room of a zone whose turn has begun.
  claim every at, line in @lines {
    if (old @lines)[at].has_room_for_turns(now) { line.has_room_for_turns(now) }
  }

  claim identical(self, Park { ..old self, lines: @lines })

  claim (result is :valves(_)) == (is_current and heartbeat.role is :control)
  claim (result is :noted(_)) == (is_current and heartbeat.role is :safety and @unsaved.is_empty())

  // Any other heartbeat from a listed sender is told where that sender has got to.
  claim (result is :stale(_)) == (@knows(heartbeat) and not is_current)
  claim if result is :stale(stamp) { @latest(heartbeat.sender) == stamp }

  // A device is told of just those vetoes on the park's zones that the server holds for it.
  claim every zone: Name {
    if result is :noted(standings) {
      (standings.get(zone) == :veto)
        == (@layout.zones.has(zone) and @has_veto(heartbeat.sender, zone))
    }
  }

  if not @knows(heartbeat) { return :unknown_sender }
  sender = @senders.get(heartbeat.sender) else panic("the heartbeat was heard")
  latest = sender.latest else panic("the heartbeat was heard")
  if not was_fresh or heartbeat.stamp != latest { return :stale(latest) }

  match heartbeat.role {
    :control => {
      valves = @valves_for(heartbeat, now)
      for edit line in @lines { line.reserve(now, valves) }
      :valves(valves)
    }
    :safety => if @is_saved() { :noted(@standings_for(heartbeat, sender)) } else { :unsaved }
  }
}

// Lists all of a controller's zones, and then any others that it named, so that it sees its
// mistake.
fn Park.valves_for(self, heartbeat: Heartbeat, now: MonotonicTime) -> Map<Name, Valve> {
  claim every zone: Name {
    (result.get(zone) == :open)
      == (@layout.zones.get(zone) == heartbeat.sender
        and @may_run(zone, now)
        and @has_room(zone, now))
  }

  claim every zone: Name {
    (result.get(zone) == :waiting)
      == (@layout.zones.get(zone) == heartbeat.sender
        and @may_run(zone, now)
        and not @has_room(zone, now))
  }

  var valves = Map<Name, Valve>()
  for zone, controller in @layout.zones {
    if controller == heartbeat.sender { valves[zone] = @valve(zone, now) }
  }

  for zone, _ in heartbeat.wishes {
    if not valves.has(zone) { valves[zone] = :unknown }
  }

  valves
}

// Lists the zones that a device named, and then its other vetoes, which it may have forgotten.
fn Park.standings_for(self, heartbeat: Heartbeat, sender: Sender) -> Map<Name, Standing> {
  claim every zone: Name {
    (result.get(zone) == :veto) == (@layout.zones.has(zone) and sender.vetoes(zone))
  }

  var standings = Map<Name, Standing>()
  for zone, _ in heartbeat.wishes {
    invariant every other: Name { standings.get(other) != :veto }

    standings[zone] = if @layout.zones.has(zone) { :clear } else { :unknown }
  }

  for zone, _ in @layout.zones {
    if sender.vetoes(zone) { standings[zone] = :veto }
  }

  standings
}
