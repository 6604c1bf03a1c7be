// The park file, in which the operator lists the zones, the senders and the water mains.
import json { Json }
import settings
import ./heartbeat { Name, Role }

// With these limits, the longest reply still fits in one datagram.
pub const max_zones = 500
const max_safety_devices = 500
const max_mains = 500

type Zones = Map<Name, Name> where it.size <= max_zones, "can't list more than 500 zones"
type Devices = Set<Name> where it.size <= max_safety_devices, "can't list more than 500 devices"
type Mains = Map<Name, Main> where it.size <= max_mains, "can't list more than 500 mains"

// In liters a minute.
pub type Flow = Int where 1 <= it <= 1_000_000
pub type TurnSeconds = Int where 1 <= it <= 86_400

// A zone's flow has no upper limit here, so that one that's too high is refused with the zone's
// name.
pub type ZoneFlow = Int where it >= 1

// A water main, and what each of its zones draws from it.
pub data Main { capacity: Flow, turn_seconds: TurnSeconds, flows: Map<Name, ZoneFlow> }

pub fn Main.turn(self) -> Duration { Duration.from_seconds(@turn_seconds) }

pub data Layout {
  zones: Zones,  // The controller of each zone.
  safety_devices: Devices,
  mains: Mains = Map(),
}
  where zones.all((_, controller) => not safety_devices.has(controller)),
    "a controller can't also be a safety device"

pub Layout is Json

pub fn read(file: Path) -> Layout {
  park_layout = settings.json_file<Layout>(file)
  if park_layout.misplaced_zone() is some((zone, reason)) {
    fail settings.invalid("--park", "in {file}, zone {zone} {reason}")
  }

  park_layout
}

// Finds a zone that can't be on its main, and says why. A `where` couldn't name the zone.
fn Layout.misplaced_zone(self) -> (Name, LogLine)? {
  var placed = Set<Name>()
  for name, main in @mains {
    for zone, flow in main.flows {
      if not @zones.has(zone) { return (zone, "is on main {name}, but isn't in zones") }
      if not placed.add(zone) { return (zone, "is on two mains") }
      if flow > main.capacity {
        return (zone, "has a flow above the capacity of main {name}")
      }
    }
  }

  none
}

pub fn Layout.role_of(self, name: Name) -> Role? {
  claim (result == :safety) == @safety_devices.has(name)
  claim every _, controller in @zones {
    if controller == name { result == :control }
  }

  if @safety_devices.has(name) { return :safety }
  if @zones.any((_, controller) => controller == name) { :control } else { none }
}
