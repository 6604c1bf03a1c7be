part of line

// Of the zones that open, the one that's furthest back. All the others count against it.
spec fn last_opened(members: [Member], valves: Map<Name, Valve>) -> Member? {
  require every member in members {
    if member.is_open_in(valves) { member.place is not none }
  }

  claim if result is some(last) { members.has(last) and last.is_open_in(valves) }
  claim every member in members {
    if member.is_open_in(valves) { result is some(last) and not last.is_ahead_of(member) }
  }

  members
    .filter(member => member.is_open_in(valves))
    .max_by(member => member.place?.position else front)
}

pub proof fn sum_le_each<A: Exact, B: Exact>(a: [A], b: [B], f: fn(A) -> Int, g: fn(B) -> Int) {
  require a.size == b.size, every at, item in a { f(item) <= g(b[at]) }
  claim a.sum(f) <= b.sum(g)

  if a.size > 0 { sum_le_each(a[..a.size - 1], b[..b.size - 1], f, g) }
}

// The same, where the item at `odd` may be larger by `extra`.
proof fn sum_le_each_but_one(
  a: [Member],
  b: [Member],
  f: fn(Member) -> Int,
  g: fn(Member) -> Int,
  odd: Int,
  extra: Int,
) {
  require a.size == b.size
  require every at, item in a {
    f(item) <= g(b[at]) + if at == odd { extra } else { 0 }
  }

  claim a.sum(f) <= b.sum(g) + if 0 <= odd < a.size { extra } else { 0 }

  if a.size > 0 {
    sum_le_each_but_one(a[..a.size - 1], b[..b.size - 1], f, g, odd, extra)
  }
}

proof fn turns_after_update(before: Line, after: Line, now: MonotonicTime) {
  claim if after.has_reservations_of(before)
      and after.has_turns_of(before)
      and after.is_only_renewed_at(before, now)
      and before.has_room_for_turns(now) {
    after.has_room_for_turns(now)
  }
}

// As time passes, places and reservations only lapse.
pub proof fn turns_after_waiting(line: Line, now: MonotonicTime, later: MonotonicTime) {
  require now <= later, line.has_room_for_turns(now)
  claim line.has_room_for_turns(later)
}

// ## Hurrying

// Whether this is the line that's left when the member at this index moves up to `target`.
spec fn Line.is_after_move(
  self,
  before: Line,
  at: Size,
  target: Position,
  now: MonotonicTime,
) -> Bool {
  at < before.members.size and @has_places_of(before) and every index, member in @members {
    was = before.members[index]
    if was.place is some(held) {
      member.place is some(place)
        and place.position
          == (if index == at { target } else { held.position + Int(held.position >= target) })
        and place.times_passed
          == held.times_passed + Int(was.is_passed_by(before.members[at], target, now))
    }
  }
}

proof fn promises_after_hurry(
  before: Line,
  after: Line,
  at: Size,
  target: Position,
  now: MonotonicTime,
) {
  require after.is_after_move(before, at, target, now)
  require before.members[at].is_before_turn(now)
  require target == before.best_position(before.members[at], now)

  claim after.keeps_order_of_others(before, before.members[at].zone)
  claim after.is_only_held_back_fairly(before, before.members[at].zone, now)
  claim after.has_counted_passes(before, before.members[at].zone, now)
  claim if before.has_room_for_turns(now) { after.has_room_for_turns(now) }

  hurried = before.members[at]
  prove after.members[at].zone == hurried.zone

  // A zone that's passed has the hurried one's flow counted against it, and no other's.
  prove every index, member in after.members {
    was = before.members[index]
    if was.is_in_turn(now) and before.fits(was, now) { after.fits(member, now) }
  } by {
    was = before.members[index]
    extra = if was.is_at_or_behind(target) {
      hurried.flow - hurried.flow_against(was, now)
    } else {
      0
    }

    sum_le_each_but_one(
      after.members,
      before.members,
      it => it.flow_against(member, now),
      it => it.flow_against(was, now),
      at,
      extra,
    )
  }
}
