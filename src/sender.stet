// What the server has to remember about one sender, even across a restart.
import server/store
import ./heartbeat { Heartbeat, Name, Stamp, Wish }
import ./layout { Layout }

// A safety device's last word about a zone, and the newest heartbeat whose word on it has counted.
pub data Verdict { wish: Wish, stamp: Stamp }

pub type Sender {
  pub readonly latest: Stamp? = none,
  pub readonly verdicts: Map<Name, Verdict> = Map(),  // By zone.
}
  claim every _, verdict in @verdicts { @latest is some(latest) and verdict.stamp <= latest }

pub Sender is store.Row, Equal

pub fn Sender.new() -> Sender { Sender {} }

// A heartbeat is fresh if it's newer than every other that has arrived. Any other is stale.
pub fn Sender.is_fresh(self, stamp: Stamp) -> Bool {
  claim result == match @latest {
    some(latest) =>
      stamp.epoch > latest.epoch or (stamp.epoch == latest.epoch and stamp.number > latest.number)
    none => true
  }

  if @latest is some(latest) { stamp > latest } else { true }
}

pub fn Sender.vetoes(self, zone: Name) -> Bool {
  claim result == (@verdicts.get(zone) is some(verdict) and verdict.wish is :forbid)

  @verdicts.get(zone)?.wish == :forbid
}

// What takes the place of a zone's last verdict when a device says this, or none if it's ignored.
fn replacement(said: Verdict, last: Verdict?, is_fresh: Bool, is_quiet: Bool) -> Verdict? {
  // Only a fresh heartbeat can lift a veto.
  if said.wish is :allow {
    return if is_fresh { said } else { none }
  }

  // A late one can still place one, or a veto that was sent just before a restart could be lost.
  held = last else return said
  if said.stamp >= held.stamp { return said }

  // The device has spoken of the zone since. But if it's quiet, this may be its replacement, so the
  // veto counts. It takes over the newer stamp, so that a verdict never goes back.
  if is_quiet { Verdict { wish: :forbid, stamp: held.stamp } } else { none }
}

// Whether this is a safety device's heartbeat that says so about one of the park's zones.
pub spec fn says(heartbeat: Heartbeat, wish: Wish, zone: Name, park_layout: Layout) -> Bool {
  heartbeat.role is :safety and heartbeat.wishes.get(zone) == wish and park_layout.zones.has(zone)
}

// Whether the device's last word about the zone is a clear that's newer than this stamp.
pub spec fn Sender.has_cleared_since(self, zone: Name, stamp: Stamp) -> Bool {
  @verdicts.get(zone) is some(verdict) and verdict.wish is :allow and verdict.stamp > stamp
}

// The newer of a heartbeat's stamp and that of a zone's last verdict.
pub spec fn newest(stamp: Stamp, last: Verdict?) -> Stamp {
  if last is some(verdict) and verdict.stamp > stamp { verdict.stamp } else { stamp }
}

// `is_quiet` says whether the sender was quiet when the heartbeat arrived.
pub fn Sender.hear(edit self, heartbeat: Heartbeat, park_layout: Layout, is_quiet: Bool) {
  spec was_fresh = (old self).is_fresh(heartbeat.stamp)

  claim @latest == if was_fresh { some(heartbeat.stamp) } else { old @latest }
  claim keeps_everything(self, old self)

  // A veto ends exactly when a fresh heartbeat clears its zone.
  claim every zone: Name {
    if (old self).vetoes(zone) {
      @vetoes(zone) == not (was_fresh and says(heartbeat, :allow, zone, park_layout))
    }
  }

  // A fresh veto always counts, and there's no veto that wasn't sent.
  claim every zone: Name {
    if says(heartbeat, :forbid, zone, park_layout) {
      if was_fresh { @vetoes(zone) }
    } else {
      if @vetoes(zone) { (old self).vetoes(zone) }
    }
  }

  // Even a late veto counts, except when its device is live and has cleared the zone since.
  claim every zone: Name {
    if says(heartbeat, :forbid, zone, park_layout) {
      @vetoes(zone) == (is_quiet or not (old self).has_cleared_since(zone, heartbeat.stamp))
        and @verdicts.get(zone) is some(verdict)
        and verdict.stamp >= heartbeat.stamp
    }
  }

  // A fresh clear is remembered, even where there's no veto yet, since one may be on its way.
  claim every zone: Name {
    if was_fresh and says(heartbeat, :allow, zone, park_layout) {
      @verdicts.get(zone) == Verdict { wish: :allow, stamp: heartbeat.stamp }
    }
  }

  // Nothing else is written down, so a late clear can't shut a veto out.
  claim every zone: Name {
    @verdicts.get(zone) == (old @verdicts).get(zone)
      or (@verdicts.get(zone) is some(verdict)
        and verdict.stamp == newest(heartbeat.stamp, (old @verdicts).get(zone))
        and says(heartbeat, verdict.wish, zone, park_layout)
        and (was_fresh or verdict.wish is :forbid))
  }

  stamp = heartbeat.stamp
  is_fresh = @is_fresh(stamp)
  if is_fresh { @latest = stamp }
  if heartbeat.role is not :safety { return }
  for zone, wish in heartbeat.wishes {
    // Each zone is visited once. The prover can find this out, but it takes a long search.
    invariant every other: Name {
      spec last = (old @verdicts).get(other)
      if not _rest.has(other)
          and heartbeat.wishes.get(other) is some(said)
          and park_layout.zones.has(other)
          and replacement(Verdict { wish: said, stamp }, last, is_fresh, is_quiet)
            is some(verdict) {
        @verdicts.get(other) == verdict
      } else {
        @verdicts.get(other) == last
      }
    }

    if not park_layout.zones.has(zone) { continue }
    last = @verdicts.get(zone)
    if replacement(Verdict { wish, stamp }, last, is_fresh, is_quiet) is some(verdict) {
      @verdicts[zone] = verdict
    }
  }
}

// ## Names that have left the park file

// A clear only serves to shut out older vetoes, so forgetting one can't turn the water on.
fn Verdict.is_obsolete(self, device: Name, zone: Name, park_layout: Layout) -> Bool {
  @wish is :allow and not (park_layout.safety_devices.has(device) and park_layout.zones.has(zone))
}

// Forgets the obsolete clears, and returns whether there were any. `name` is this sender's.
pub fn Sender.prune(edit self, name: Name, park_layout: Layout) -> Bool {
  claim is_pruned_from(self, old self, name, park_layout)
  claim result == not identical(self, old self)

  if not @verdicts.any((zone, verdict) => verdict.is_obsolete(name, zone, park_layout)) {
    return false
  }

  // Unlike `retain`, this gives the memory back.
  @verdicts = @verdicts.filter((zone, verdict) => not verdict.is_obsolete(name, zone, park_layout))
  true
}

// ## Earlier and later records

// These compare two records of one sender, where a sender that has never been heard has none.

// Nothing has gone back or been forgotten.
pub spec fn keeps_everything(later: Sender?, earlier: Sender?) -> Bool {
  is_as_new(later, earlier, (_, _) => false)
}

// Nothing has gone back, and all that may have been forgotten is what `prune` forgets.
pub spec fn keeps_all_but_obsolete_clears(
  later: Sender?,
  earlier: Sender?,
  name: Name,
  park_layout: Layout,
) -> Bool {
  is_as_new(later, earlier, (zone, verdict) => verdict.is_obsolete(name, zone, park_layout))
}

// Every clear whose device or zone isn't in the park file is gone, and nothing else has changed.
pub spec fn is_pruned_from(
  later: Sender?,
  earlier: Sender?,
  name: Name,
  park_layout: Layout,
) -> Bool {
  whole = earlier else return later is none
  later is some(kept) and kept.latest == whole.latest and every zone: Name {
    if whole.vetoes(zone)
        or (park_layout.safety_devices.has(name) and park_layout.zones.has(zone)) {
      kept.verdicts.get(zone) == whole.verdicts.get(zone)
    } else {
      not kept.verdicts.has(zone)
    }
  }
}

// Whether the later record is at least as new in its stamp, and about every zone but those that
// `may_forget` lets it leave out.
spec fn is_as_new(later: Sender?, earlier: Sender?, may_forget: fn(Name, Verdict) -> Bool) -> Bool {
  was = earlier else return true
  now = later else return false
  (if was.latest is some(stamp) { now.latest is some(latest) and latest >= stamp } else { true })
    and every zone, verdict in was.verdicts {
      match now.verdicts.get(zone) {
        some(own) => not verdict.outranks(own)
        none => may_forget(zone, verdict)
      }
    }
}

fn Verdict.outranks(self, other: Verdict) -> Bool {
  @stamp > other.stamp or (@stamp == other.stamp and @wish is :forbid and other.wish is :allow)
}

// Takes on whatever is newer in another record of the same sender, but brings back no clear that
// `prune` has forgotten.
pub fn Sender.catch_up(edit self, other: Sender, name: Name, park_layout: Layout) {
  claim keeps_all_but_obsolete_clears(self, other, name, park_layout)
    and keeps_everything(self, old self)
  claim if keeps_all_but_obsolete_clears(old self, other, name, park_layout) {
    identical(self, old self)
  }

  if other.latest is some(stamp) and @is_fresh(stamp) { @latest = stamp }
  for zone, verdict in other.verdicts {
    is_news = match @verdicts.get(zone) {
      some(own) => verdict.outranks(own)
      none => not verdict.is_obsolete(name, zone, park_layout)
    }

    if is_news { @verdicts[zone] = verdict }
  }
}
