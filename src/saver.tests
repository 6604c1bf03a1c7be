// These tests read the real main's log while its disk fails.
import server/scenarios { Checkpoint, checkpoint, set_disk_fault, wait }
import ./testing/samples { east_park, park_file, two_mains_park }
import ./testing/scene {
  Stop, restart_after, restart_with, send, wait_until, with_park, with_server,
}

with scenarios

fn warnings(since: Checkpoint) -> List<Text> {
  since.log_lines().filter(line => line.contains("isn't saved"))
}

test "a veto that can't be saved is logged once, however often it's repeated or retried" {
  with_park(east_park, () => {
    since = checkpoint()
    expect send("safety leak 1 1 lawn=veto") == "noted leak 1 1 lawn=veto"
    set_disk_fault(each(:full, :error))
    expect send("safety leak 1 2 lawn=veto orchard=veto") == "unsaved leak 1 2"
    expect send("safety leak 1 3 lawn=veto orchard=veto") == "unsaved leak 1 3"
    wait(3s)
    expect warnings(since) == ["veto on orchard by leak isn't saved"]

    set_disk_fault(:ok)
    wait(3s)
    expect since.was_logged("veto on orchard placed by leak")
  })
}

test "a veto that comes and goes during an outage leaves only its warning" {
  with_park(two_mains_park, () => {
    ready = checkpoint()
    set_disk_fault(:full)
    expect send("safety leak 1 1 orchard=veto Pond=veto") == "error malformed"
    expect send("safety leak 1 2 orchard=clear") == "unsaved leak 1 2"
    set_disk_fault(:ok)
    wait_until(ready, 5s)
    expect send("control south 1 1 orchard=open")
      == "valves south 1 1 10000 meadow=closed:idle orchard=open"
    expect ready.log_lines().filter(line => line.contains("veto"))
      == ["veto on orchard by leak isn't saved"]
  })
}

// A start's save only forgets clears, so it can't have lifted the veto even if it was written.
test "an outage that begins with a start's save is logged once, and puts no saved veto in doubt" {
  with_server(() => {
    _ = send("safety leak 1 1 lawn=veto meadow=clear")
    since = checkpoint()

    // The store needs the first few syncs to open.
    set_disk_fault(each(:full, :error_after(5)))
    restart_with(park_file.replace("meadow", "field"))
    expect since.was_logged("every zone is closed")

    set_disk_fault(:full, optional: true)
    expect send("safety leak 1 2 lawn=clear") == "unsaved leak 1 2"
    expect send("safety leak 1 3 lawn=veto") == "unsaved leak 1 3"
    set_disk_fault(:ok)
    wait(65s)
    expect warnings(since).is_empty()
    for event in ["every zone is closed", "saving works again"] {
      expect since.log_lines().count(line => line.contains(event)) == 1
    }
  })
}

// ## Any vetoes, and any outages

type Device = leak | wind
type Zone = lawn | pond  // The park has no pond.
type Said = veto | clear
type Form = fresh | stale | malformed
type Step = report(Device, Zone, Said, Form) | fill_disk | mend_disk | go_quiet | restart(Stop)

// The warning that each standing veto would get.
fn standing_vetoes() -> List<Text> {
  reply = send("status vetoes lawn")
  reply.words().list()[2..].map(device => "veto on lawn by {device} isn't saved")
}

// The disk is full when the steps begin, and has one veto on it.
fn watch(steps: [Step]) {
  with_server(() => {
    _ = send("safety wind 1 0 lawn=veto")
    set_disk_fault(:full, optional: true)
    var is_full = true, standing = standing_vetoes(), on_disk = standing_vetoes()
    var started_full = false
    for index, step in steps {
      since = checkpoint()
      match step {
        :report(device, zone, said, form) => {
          stamp = if form is :stale { "0 0" } else { "2 {index}" }
          typo = if form is :malformed { " ?" } else { "" }
          _ = send("safety {device.name} {stamp} {zone.name}={said.name}{typo}")
        }
        :fill_disk => {
          set_disk_fault(:full, optional: true)
          is_full = true
        }
        :mend_disk => {
          // A store that starts on a full disk may first have to copy its journal, which it only
          // retries about once a minute.
          set_disk_fault(:ok)
          wait(if started_full { 65s } else { 3s })
          is_full = false
          started_full = false
        }
        :go_quiet => wait(10s)
        :restart(stop) => {
          // So on a full disk, something is sure to be unsaved.
          _ = send("control north 1 {index}")
          restart_after(stop)
          started_full = is_full
          if stop is :sigterm { expect since.exit_codes() == [Int(is_full)] }
          standing = standing_vetoes()
          expect standing == on_disk
        }
      }

      stood = replace(edit standing, standing_vetoes())
      if not is_full { on_disk = standing }
      expect warnings(since) == standing.filter(it => not stood.has(it) and not on_disk.has(it))
    }
  })
}

type Steps = List<Step> where it.size <= 15

test "just those vetoes that a restart would lose are logged, as they're placed" (steps: Steps) {
  watch(steps)
}

test "a veto that's lifted and placed again is logged again, unless the disk still has it" {
  device = each(Device.all)
  watch([Said.veto, Said.clear, Said.veto].map(said => Step.report(device, :lawn, said, :fresh)))
}

test "a veto that's placed again is logged if the clear before it may have reached the disk" {
  with_server(() => {
    since = checkpoint()
    _ = send("safety leak 1 1 lawn=veto")
    set_disk_fault(:error)
    expect send("safety leak 1 2 lawn=clear") == "unsaved leak 1 2"
    expect send("safety leak 1 3 lawn=veto") == "unsaved leak 1 3"
    expect warnings(since) == ["veto on lawn by leak isn't saved"]
  })
}

test "a server that starts on a full disk saves its vetoes once there's room" {
  veto = Step.report(:leak, :lawn, :veto, :fresh)
  outage: List<Step> = [Step.restart(each(Stop.all))] + List.filled(each(0, 10), Step.go_quiet)
  ending: List<Step> = each([Step.mend_disk, veto], [veto, Step.mend_disk])
  watch(outage + ending + [:restart(:power_loss)])
}
