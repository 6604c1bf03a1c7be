// What an operator can ask for: a report, or that a zone be hurried.
import addr
import sockets
import ./heartbeat { Name }
import ./line { Line }
import ./park { Park }
import ./valve { Valve }

pub type Query = zones | senders | vetoes(zone: Name) | main(Name)
pub type Presence = live | quiet

pub type Report =
  | zones(Map<Name, Valve>)
  | senders(Map<Name, Presence>)
  | vetoes(zone: Name, senders: List<Name>)
  | main(name: Name, reserved: Int, capacity: Int, line: Map<Name, Valve>)
  | unknown_zone
  | unknown_main
  | not_in_line
  | not_local

// A query that this machine sends to one of its addresses comes from that address, and not from
// loopback.
fn is_this_machine(asker: addr.Addr?) -> Bool {
  claim if result {
    asker?.unmapped() is some(address)
      and (address.scope() is :loopback
        or (last Sockets.interfaces returned :ok(own) and any it in own { it.address == address }))
  }

  address = asker?.unmapped() else return false
  if address.scope() is :loopback { return true }
  match Sockets.interfaces() {
    :ok(interfaces) => interfaces.any(interface => interface.address == address)
    :failed(e) => {
      Log.line("can't list this machine's addresses, so only loopback gets the status: {e}")
      false
    }
  }
}

// Only this machine may ask. A report can be thousands of times the size of its query, so with a
// forged address, a stranger could use it to flood someone else.
pub fn report(park: Park, query: Query, asker: addr.Addr?, now: MonotonicTime) -> Report {
  if not is_this_machine(asker) { return :not_local }
  match query {
    :zones => :zones(valves(park, park.layout.zones.keys(), now))
    :senders => {
      names = park.layout.zones.values() + park.layout.safety_devices.keys()
      :senders(Map.of(names, name => (name, presence(park, name, now))))
    }
    :vetoes(zone) => {
      if not park.layout.zones.has(zone) { return :unknown_zone }
      :vetoes(zone, park.senders.keys().filter(name => park.senders[name].vetoes(zone)).sorted())
    }
    :main(name) => {
      line = park.lines.first_where(it => it.name == name) else return :unknown_main
      main_report(park, line, now)
    }
  }
}

// Moves a zone up its line, and reports on its main.
pub fn hurry(edit park: Park, zone: Name, asker: addr.Addr?, now: MonotonicTime) -> Report {
  // Only this machine can hurry a zone, and a refusal changes nothing.
  claim before Park.hurry(_, _, _) { is_this_machine(asker) returned true }
  claim if result is not :main(_, _, _, _) { identical(park, old park) }

  if not is_this_machine(asker) { return :not_local }
  if not park.layout.zones.has(zone) { return :unknown_zone }
  at = park.hurry(zone, now) else return :not_in_line
  main_report(park, park.lines[at], now)
}

fn main_report(park: Park, line: Line, now: MonotonicTime) -> Report {
  :main(line.name, line.reserved(now), line.main.capacity, valves(park, line.zones(now), now))
}

fn valves(park: Park, zones: [Name], now: MonotonicTime) -> Map<Name, Valve> {
  Map.of(zones, zone => (zone, park.valve(zone, now)))
}

fn presence(park: Park, name: Name, now: MonotonicTime) -> Presence {
  if park.is_quiet(name, now) { :quiet } else { :live }
}
