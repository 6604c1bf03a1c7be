// How staff move a zone up its line.
part of line

// Moves a zone that's in line to the front, or as near to it as cuts off no zone in its turn, and
// passes none a fourth time.
pub fn Line.hurry(edit self, zone: Name, now: MonotonicTime) {
  claim @has_places_of(old self)
  claim @keeps_order_of_others(old self, zone)
  claim @is_only_held_back_fairly(old self, zone, now)
  claim @has_counted_passes(old self, zone, now)

  // No zone is cut off in its turn.
  claim if (old self).has_room_for_turns(now) { @has_room_for_turns(now) }

  at = @members.find_where(it => it.zone == zone and it.is_in_line(now)) else panic("it's in line")
  hurried = @members[at]
  if hurried.is_in_turn(now) { return }

  spec before = self
  target = @best_position(hurried, now)
  @count_passes(hurried, target, now)
  @move(at, target)
  proof promises_after_hurry(before, self, at, target, now)
}

fn Member.is_in_turn(self, now: MonotonicTime) -> Bool {
  @is_in_line(now) and @place?.turn_began is not none
}

// Its valve may still be `open`, if there's room for it and its controller hasn't been told yet.
fn Member.is_before_turn(self, now: MonotonicTime) -> Bool {
  @is_in_line(now) and @place?.turn_began is none
}

// ## Choosing a position

// Right behind the last zone that `hurried` mustn't pass, or the front if there's none.
fn Line.best_position(self, hurried: Member, now: MonotonicTime) -> Position {
  blockers = @members.filter(
    member => @would_cut_off(hurried, member, now) or member.holds_back(hurried, now)
  )
  last = blockers.filter_map(member => member.place?.position).max() else return front
  last + 1
}

// Whether a zone would be cut off in its turn if `hurried` went ahead of it.
fn Line.would_cut_off(self, hurried: Member, member: Member, now: MonotonicTime) -> Bool {
  extra = hurried.flow - hurried.flow_against(member, now)
  member.is_in_turn(now) and @load(member, now) + extra > @main.capacity
}

// Whether this zone is ahead of `hurried`, and has been passed too often to be passed again.
fn Member.holds_back(self, hurried: Member, now: MonotonicTime) -> Bool {
  @is_before_turn(now) and @place?.times_passed == max_passes and @is_ahead_of(hurried)
}

// ## Moving up

fn Member.is_at_or_behind(self, position: Position) -> Bool {
  @place is some(place) and place.position >= position
}

// Whether `hurried` passes this zone before its turn, by moving up to `target`.
fn Member.is_passed_by(self, hurried: Member, target: Position, now: MonotonicTime) -> Bool {
  @is_before_turn(now) and @is_ahead_of(hurried) and @is_at_or_behind(target)
}

fn Line.count_passes(edit self, hurried: Member, target: Position, now: MonotonicTime) {
  proved require every member in @members {
    if member.is_passed_by(hurried, target, now) { member.place?.times_passed != max_passes }
  }

  claim @has_places_of(old self) and @back == old @back
  claim every at, member in @members {
    was = (old @members)[at]
    if was.place is some(held) {
      member.place is some(place)
        and place.position == held.position
        and place.times_passed == held.times_passed + Int(was.is_passed_by(hurried, target, now))
    }
  }

  for edit member in @members {
    is_passed = member.is_passed_by(hurried, target, now)
    if is_passed and edit member.place is some(place) { place.times_passed += 1 }
  }
}

// Puts the member at this index in the target position. Those from there on step back to make way.
fn Line.move(edit self, at: Size, target: Position) {
  proved require front <= target <= @back

  @add_positions(1)
  for index, edit member in @members {
    steps_back = member.is_at_or_behind(target)
    if edit member.place is some(place) {
      if index == at { place.position = target } else if steps_back { place.position += 1 }
    }
  }
}

// ## What a hurry promises

// At most the order and the counts of passes differ. No zone has joined or left the line, begun a
// turn or reserved its flow.
pub spec fn Line.has_places_of(self, before: Line) -> Bool {
  @has_reservations_of(before) and every at, member in @members {
    was = before.members[at].place
    member.place?.asked_at == was?.asked_at and member.place?.turn_began == was?.turn_began
  }
}

spec fn Line.keeps_order_of_others(self, before: Line, zone: Name) -> Bool {
  @members.size == before.members.size and every a, one in @members {
    every b, other in @members {
      if one.zone != zone and other.zone != zone {
        one.is_ahead_of(other) == before.members[a].is_ahead_of(before.members[b])
      }
    }
  }
}

// Unless its own turn has begun, the zone only stays behind one in its turn, one that was ahead of
// it and had been passed three times, or one that's ahead of either.
spec fn Line.is_only_held_back_fairly(self, before: Line, zone: Name, now: MonotonicTime) -> Bool {
  @members.size == before.members.size and any index, moved in @members {
    moved.zone == zone and every other in @members {
      if moved.is_in_line(now) and moved.place?.turn_began is none and other.is_ahead_of(moved) {
        any b, blocker in @members {
          was = before.members[b]
          blocker.is_in_line(now)
            and not blocker.is_ahead_of(other)
            and (blocker.place?.turn_began is not none
              or (was.place?.times_passed == 3 and was.is_ahead_of(before.members[index])))
        }
      }
    }
  }
}

// Every pass of a zone before its turn is counted, nothing else is, and there's never a fourth.
spec fn Line.has_counted_passes(self, before: Line, zone: Name, now: MonotonicTime) -> Bool {
  @members.size == before.members.size and any index, moved in @members {
    moved.zone == zone and every b, other in @members {
      was = before.members[b]
      is_passed = was.is_ahead_of(before.members[index]) and moved.is_ahead_of(other)
      if was.is_in_line(now) and was.place is some(held) and held.turn_began is none {
        other.place is some(place)
          and place.times_passed == held.times_passed + Int(is_passed)
          and place.times_passed <= 3
      }
    }
  }
}
