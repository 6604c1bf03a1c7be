// The park file, in which the operator lists the zones and the senders.
import json { Json }
import settings
import ./heartbeat { Name, Role }

// With these limits, the longest reply still fits in one datagram.
pub const max_zones = 500
const max_safety_devices = 500

type Zones = Map<Name, Name> where it.size <= max_zones, "can't list more than 500 zones"
type Devices = Set<Name> where it.size <= max_safety_devices, "can't list more than 500 devices"

pub data Layout {
  zones: Zones,  // The controller of each zone.
  safety_devices: Devices,
}
  where zones.all((_, controller) => not safety_devices.has(controller)),
    "a controller can't also be a safety device"

pub Layout is Json

pub fn read(file: Path) -> Layout { settings.json_file<Layout>(file) }

pub fn Layout.role_of(self, name: Name) -> Role? {
  claim (result == :safety) == @safety_devices.has(name)
  claim every _, controller in @zones {
    if controller == name { result == :control }
  }

  if @safety_devices.has(name) { return :safety }
  if @zones.any((_, controller) => controller == name) { :control } else { none }
}
