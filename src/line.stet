// The line for one water main, and the rules that say which of its zones there's room for.
import ./heartbeat { Name }
import ./layout { Flow, Layout, Main, max_zones }
import ./timing { quiet_time, reservation_time, startup_wait }
import ./valve { Valve }

part line/hurrying, proofs/line

const max_passes = 3
pub type Passes = Int where 0 <= it <= max_passes

// A lower position is nearer the front. Only their order matters, so a line has gaps.
pub type Position = Int
const front: Position = 0

// Where a zone comes in the park file's `zones`.
pub type Rank = Int where 0 <= it < max_zones

pub data Place {
  position: Position,

  // When its controller last asked for it. The place lapses ten seconds later.
  asked_at: MonotonicTime,

  // When it was first answered `open` in this place.
  turn_began: MonotonicTime? = none,

  // How many hurries have passed it while it waited in this place.
  times_passed: Passes = 0,
}

// One of the main's zones.
pub data Member {
  zone: Name,
  flow: Flow,
  rank: Rank,
  place: Place? = none,
  opened_at: MonotonicTime? = none,  // When it was last answered `open`.
}

pub type Line {
  pub readonly name: Name,
  pub readonly main: Main,
  pub readonly started_at: MonotonicTime,

  // All of the main's zones, in line or not. These never move, since their places give the order.
  pub readonly members: List<Member>,

  // This is behind every zone that has a place.
  back: Position = front,
}
  claim @back >= front
  claim @members.size == @main.flows.size and @members.size <= max_zones
  claim every at, member in @members {
    member.zone == @main.flows.key_at(at) and member.flow == @main.flows.value_at(at)
  }

  claim every member in @members {
    if member.place is some(place) { front <= place.position < @back }
  }

pub fn Line.new(take name: Name, take main: Main, park_layout: Layout, now: MonotonicTime) -> Line {
  claim identical(result.main, old main) and result.started_at == now
  claim every member in result.members { member.place is none and member.opened_at is none }

  if main.flows.size > max_zones { panic("a main's zones are all listed") }
  members = main.flows.map((zone, flow) => Member {
    zone,
    flow: Flow.of(flow) else panic("no flow is above its main's capacity"),
    rank: park_layout.zones.position(zone) else panic("a main's zones are all listed"),
  })

  Line { name, main, started_at: now, members }
}

// ## Places

pub fn Member.is_in_line(self, now: MonotonicTime) -> Bool {
  @place is some(place) and now - place.asked_at < quiet_time
}

// A zone with no place is neither ahead of another nor behind it.
fn Member.is_ahead_of(self, other: Member) -> Bool {
  @place is some(own) and other.place is some(theirs) and own.position < theirs.position
}

pub fn Line.has(self, zone: Name, now: MonotonicTime) -> Bool {
  @members.any(member => member.zone == zone and member.is_in_line(now))
}

// The zones that are in line, front first.
pub fn Line.zones(self, now: MonotonicTime) -> List<Name> {
  var in_line = @members.filter(member => member.is_in_line(now))
  in_line.sort_with((one, other) => one.is_ahead_of(other))
  in_line.map(member => member.zone)
}

fn Place.is_turn_over(self, turn: Duration, now: MonotonicTime) -> Bool {
  @turn_began is some(time) and now - time >= turn
}

// This goes by the time of the request, so only a fresh heartbeat for the zone can end its turn.
fn Member.next_place(self, asked_at: MonotonicTime?, turn: Duration, at_back: Position) -> Place? {
  time = try asked_at
  if @place is some(place) and @is_in_line(time) and not place.is_turn_over(turn, time) {
    return Place { ..place, asked_at: time }
  }

  Place { position: at_back, asked_at: time }
}

// A zone that's still asked for in time keeps its place, its turn and its count of passes, until
// that turn is over. Any other goes behind all that do, and starts afresh.
pub spec fn Line.has_turns_of(self, before: Line) -> Bool {
  turn = Duration.from_seconds(@main.turn_seconds)
  every at, member in @members {
    if member.place is some(place) {
      if before.members.get(at)?.place is some(was)
          and place.asked_at - was.asked_at < 10s
          and not (was.turn_began is some(time) and place.asked_at - time >= turn) {
        place == Place { ..was, asked_at: place.asked_at }
      } else {
        place.position == before.back + member.rank
          and place.turn_began is none
          and place.times_passed == 0
      }
    }
  }
}

// Any request that has replaced another arrived at this time.
pub spec fn Line.is_only_renewed_at(self, before: Line, now: MonotonicTime) -> Bool {
  every at, member in @members {
    if member.place is some(place) and before.members.get(at)?.place is some(was) {
      place.asked_at == was.asked_at or place.asked_at == now
    }
  }
}

// Call this after each heartbeat. `asked_at` gives the time of a zone's request for water, or none
// if it's vetoed or its controller has stopped asking.
pub fn Line.update(edit self, asked_at: fn(Name) -> MonotonicTime?) {
  claim @has_reservations_of(old self) and @has_turns_of(old self)
  claim every member in @members { member.place?.asked_at == asked_at(member.zone) }

  // Nobody gets ahead of a zone that keeps its place.
  claim every now: MonotonicTime {
    if (old self).has_room_for_turns(now) and @is_only_renewed_at(old self, now) {
      @has_room_for_turns(now)
    }
  } by {
    turns_after_update(old self, self, now)
  }

  // Zones that go to the back together go in the order of the park file.
  first_free = @back
  @add_positions(max_zones)
  for edit member in @members {
    member.place = member.next_place(asked_at(member.zone), @main.turn(), first_free + member.rank)
  }
}

fn Line.add_positions(edit self, count: Size) {
  @back = @back.checked_add(count) else panic("the positions have run out")
}

// ## Room

// A valve may run for ten seconds on one `open`, whatever has happened since.
pub fn Member.is_reserved(self, now: MonotonicTime) -> Bool {
  @opened_at is some(time) and now - time < reservation_time
}

pub fn Member.reserved(self, now: MonotonicTime) -> Int {
  if @is_reserved(now) { @flow } else { 0 }
}

pub fn Line.reserved(self, now: MonotonicTime) -> Int {
  @members.sum(member => member.reserved(now))
}

pub spec fn Line.has_reservations_of(self, before: Line) -> Bool {
  identical(@main, before.main)
    and @started_at == before.started_at
    and @members.size == before.members.size
    and every at, member in @members {
      identical(member, Member { ..before.members[at], place: member.place })
    }
}

// A zone counts against another if it's reserved, or if it's in line and isn't behind that one.
fn Member.flow_against(self, other: Member, now: MonotonicTime) -> Int {
  is_counted = @is_reserved(now) or (@is_in_line(now) and not other.is_ahead_of(self))
  if is_counted { @flow } else { 0 }
}

// What the main has to carry if this zone opens, and so do all that are ahead of it.
fn Line.load(self, member: Member, now: MonotonicTime) -> Int {
  @members.sum(other => other.flow_against(member, now))
}

// Just after a start, valves may still be running on answers that the server has forgotten.
fn Line.fits(self, member: Member, now: MonotonicTime) -> Bool {
  now - @started_at >= startup_wait
    and member.is_in_line(now)
    and @load(member, now) <= @main.capacity
}

// Every zone that has been answered `open` in its present place still fits.
pub spec fn Line.has_room_for_turns(self, now: MonotonicTime) -> Bool {
  every member in @members {
    if member.is_in_line(now) and member.place?.turn_began is not none { @fits(member, now) }
  }
}

// This is true of any zone that isn't on the main.
pub fn Line.has_room(self, zone: Name, now: MonotonicTime) -> Bool {
  @members.all(member => member.zone != zone or @fits(member, now))
}

fn Member.is_open_in(self, valves: Map<Name, Valve>) -> Bool { valves.get(@zone) == :open }

fn Member.open(edit self, now: MonotonicTime) {
  @opened_at = now
  if edit @place is some(place) and place.turn_began is none { place.turn_began = now }
}

// Call this with each answer to a controller.
pub fn Line.reserve(edit self, now: MonotonicTime, valves: Map<Name, Valve>) {
  proved require every member in @members {
    if member.is_open_in(valves) { @fits(member, now) }
  }

  claim identical(@main, old @main) and @started_at == old @started_at
  claim every at, member in @members {
    member.opened_at
      == if member.is_open_in(valves) { some(now) } else { (old @members)[at].opened_at }
  }

  // However many zones open at once, the main can carry them with all that are reserved.
  claim every member in @members {
    if member.is_open_in(valves) {
      now - @started_at >= 10s and @reserved(now) <= @main.capacity
    }
  }

  // An `open` begins a turn, and takes no room from one that has begun.
  claim every at, member in @members {
    was = (old @members)[at].place
    member.place?.asked_at == was?.asked_at
      and member.place?.position == was?.position
      and member.place?.times_passed == was?.times_passed
      and member.place?.turn_began
        == if member.is_open_in(valves) { some(was?.turn_began else now) } else { was?.turn_began }
  }

  claim if (old self).has_room_for_turns(now) { @has_room_for_turns(now) }

  spec before = self
  for edit member in @members {
    if member.is_open_in(valves) { member.open(now) }
  }

  spec last = last_opened(before.members, valves)
  prove if last is some(member) { @reserved(now) <= before.load(member, now) } by {
    if last is some(member) {
      sum_le_each(
        @members,
        before.members,
        it => it.reserved(now),
        it => it.flow_against(member, now),
      )
    }
  }

  // Whichever of the two is further back has the other, and all that open, counted against it.
  prove every at, member in @members {
    if before.fits(before.members[at], now) { @fits(member, now) }
  } by {
    was = before.members[at]
    back = if last is some(other) and was.is_ahead_of(other) { other } else { was }
    sum_le_each(
      @members,
      before.members,
      it => it.flow_against(member, now),
      it => it.flow_against(back, now),
    )
  }
}
