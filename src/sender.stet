// What the server has to remember about one sender, even across a restart.
import server/store
import ./heartbeat { Heartbeat, Name, Stamp, Wish }
import ./layout { Layout }

// A safety device's last word about a zone, and the heartbeat that it came in.
pub data Verdict { wish: Wish, stamp: Stamp }

pub type Sender {
  pub readonly latest: Stamp? = none,
  pub readonly verdicts: Map<Name, Verdict> = Map(),  // By zone.
}

pub Sender is store.Row, Equal

pub fn Sender.new() -> Sender { Sender {} }

// A heartbeat is fresh if it's newer than every other that has arrived. Any other is stale.
pub fn Sender.is_fresh(self, stamp: Stamp) -> Bool {
  if @latest is some(latest) { stamp > latest } else { true }
}

pub fn Sender.vetoes(self, zone: Name) -> Bool { @verdicts.get(zone)?.wish == :forbid }

// Only a fresh heartbeat can lift a veto. But a late one can still place one, unless the device has
// spoken of that zone since, or a veto that was sent just before a restart could be lost.
fn Sender.heeds(self, zone: Name, verdict: Verdict) -> Bool {
  match verdict.wish {
    :allow => @is_fresh(verdict.stamp)
    :forbid => if @verdicts.get(zone) is some(last) { verdict.stamp >= last.stamp } else { true }
  }
}

pub fn Sender.hear(edit self, heartbeat: Heartbeat, park_layout: Layout) {
  if heartbeat.role is :safety {
    for zone, wish in heartbeat.wishes {
      verdict = Verdict { wish, stamp: heartbeat.stamp }
      if park_layout.zones.has(zone) and @heeds(zone, verdict) { @verdicts[zone] = verdict }
    }
  }

  if @is_fresh(heartbeat.stamp) { @latest = heartbeat.stamp }
}
