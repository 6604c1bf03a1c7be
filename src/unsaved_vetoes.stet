// Logs the vetoes that a restart would lose, so that staff know which zones are in danger even if
// the devices never speak again.
import error
import ./heartbeat { Heartbeat, Name }
import ./park { Park }
import ./saved { State }

pub type UnsavedVetoes {
  // The device and zone of each veto that may have been placed since the last try at saving.
  placed: Set<(Name, Name)> = Set(),

  // Whether a save that failed may still have reached the disk, and lifted a veto there.
  is_disk_in_doubt: Bool = false,
}

pub fn UnsavedVetoes.new() -> UnsavedVetoes { UnsavedVetoes {} }

// Call this just before the park hears the heartbeat.
pub fn UnsavedVetoes.note(edit self, park: Park, heartbeat: Heartbeat) {
  if heartbeat.role is not :safety { return }
  for zone, wish in heartbeat.wishes {
    if wish is :forbid
        and park.layout.zones.has(zone)
        and not park.has_veto(heartbeat.sender, zone) {
      @placed.put((heartbeat.sender, zone))
    }
  }
}

// Call this when a save fails. `stored` is what has been synced.
pub fn UnsavedVetoes.log(edit self, park: Park, stored: State, failure: error.Error) {
  for (device, zone) in @placed {
    if not park.has_veto(device, zone) or not park.unsaved.has(device) { continue }
    if @is_disk_in_doubt or not stored.has_veto(device, zone) {
      Log.line("veto on {zone} by {device} isn't saved")
    }
  }

  @placed = Set()
  if not failure.had_no_effect() { @is_disk_in_doubt = true }
}
