// The reports that an operator can ask for.
import addr
import ./heartbeat { Name }
import ./park { Park, Valve }

pub type Query = zones | senders | vetoes(zone: Name)
pub type Presence = live | quiet

pub type Report =
  | zones(Map<Name, Valve>)
  | senders(Map<Name, Presence>)
  | vetoes(zone: Name, senders: List<Name>)
  | unknown_zone
  | not_local

// Only this machine may ask. A report can be thousands of times the size of its query, so with a
// forged address, a stranger could use it to flood someone else.
pub fn report(park: Park, query: Query, asker: addr.Addr?, now: MonotonicTime) -> Report {
  if asker?.unmapped().scope() != :loopback { return :not_local }
  match query {
    :zones => :zones(Map.of(park.layout.zones.keys(), zone => (zone, park.valve(zone, now))))
    :senders => {
      names = park.layout.zones.values() + park.layout.safety_devices.keys()
      :senders(Map.of(names, name => (name, presence(park, name, now))))
    }
    :vetoes(zone) => {
      if not park.layout.zones.has(zone) { return :unknown_zone }
      :vetoes(zone, park.senders.keys().filter(name => park.senders[name].vetoes(zone)).sorted())
    }
  }
}

fn presence(park: Park, name: Name, now: MonotonicTime) -> Presence {
  if park.is_quiet(name, now) { :quiet } else { :live }
}
