// Gets the park's changes onto the disk, and logs an outage while it can't. The log names each veto
// that a restart would lose, so that staff know which zones are in danger even if the devices never
// speak again.
import error
import tasks
import ./heartbeat { Heartbeat, Name }
import ./park { Park }
import ./saved

const save_timeout = 10s

// An outage lasts from a save that fails until the whole park is saved.
data Outage {
  // Whether a save that failed may still have reached the disk, and lifted a veto there.
  is_disk_in_doubt: Bool = false,
}

pub type Saver {
  outage: Outage? = none,

  // The device and zone of each veto that may have been placed since the last try at saving.
  new_vetoes: Set<(Name, Name)> = Set(),
}

// Drops from the disk what a new park has forgotten, so that the next start needs no memory for it.
// If that fails, the saver begins in an outage.
pub fn Saver.start(edit park: Park) -> Saver {
  if park.is_saved() { return Saver {} }

  // This only forgets clears, so even if it's half done, it puts no veto in doubt.
  save_all(edit park) catch e { return Saver { outage: begin_outage(e) } }
  tasks.uncanceled(save_timeout, () => saved.compact()) catch e {
    Log.line("can't compact the data, so the next start may need more memory: {e}")
  }

  Saver {}
}

// Has the park hear a heartbeat, and returns whether it was fresh. Heartbeats pass through here
// because only the park as it was before can show which of their vetoes are new.
pub fn Saver.hear(edit self, edit park: Park, heartbeat: Heartbeat) -> Bool {
  @note_new_vetoes(park, heartbeat)
  park.hear(heartbeat, Clock.monotonic())
}

// Tries to save all that the park has heard. If that fails, the park is left unsaved.
pub fn Saver.save(edit self, edit park: Park) {
  new_vetoes = replace(edit @new_vetoes, Set())
  save_all(edit park) catch e {
    var outage = @outage else begin_outage(e)
    outage.log_unsaved(new_vetoes, park)
    if not e.had_no_effect() { outage.is_disk_in_doubt = true }
    @outage = outage
    return
  }

  if @outage.take() is not none { Log.line("saving works again") }
}

// A large backlog takes several saves. This fails as soon as one does.
fn save_all(edit park: Park) {
  // Senders are only marked as saved once the store has taken them, just as the park has them.
  claim before Park.mark_saved(marked, senders) {
    last saved.save_senders(written, _) returned _
      and identical(written, senders)
      and marked.has_unsaved(senders)
  }

  while not park.is_saved() {
    senders = park.next_save()
    tasks.uncanceled(save_timeout, () => saved.save_senders(senders, park.layout))
    park.mark_saved(senders)
  }
}

fn Saver.note_new_vetoes(edit self, park: Park, heartbeat: Heartbeat) {
  if heartbeat.role is not :safety { return }
  for zone, wish in heartbeat.wishes {
    if wish is :forbid
        and park.layout.zones.has(zone)
        and not park.has_veto(heartbeat.sender, zone) {
      @new_vetoes.put((heartbeat.sender, zone))
    }
  }
}

fn begin_outage(failure: error.Error) -> Outage {
  Log.line("can't save, so every zone is closed: {failure}")
  Outage {}
}

// Logs those of the vetoes that still stand, and that the disk isn't sure to have.
fn Outage.log_unsaved(self, vetoes: Set<(Name, Name)>, park: Park) {
  stored = saved.database.state()
  for (device, zone) in vetoes {
    if not park.has_veto(device, zone) or not park.unsaved.has(device) { continue }
    if @is_disk_in_doubt or not stored.has_veto(device, zone) {
      Log.line("veto on {zone} by {device} isn't saved")
    }
  }
}
