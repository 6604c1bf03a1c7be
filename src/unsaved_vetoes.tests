// These tests read the real main's log while its disk fails.
import server/scenarios { Checkpoint, checkpoint, set_disk_fault, wait }
import ./mains { east_park }
import ./scene { send, with_park }

with scenarios

fn warnings(since: Checkpoint) -> List<Text> {
  since.log_lines().filter(line => line.contains("isn't saved"))
}

test "a veto that can't be saved is logged once, however often it's repeated or retried" {
  with_park(east_park, () => {
    since = checkpoint()
    expect send("safety leak 1 1 lawn=veto") == "noted leak 1 1 lawn=veto"
    set_disk_fault(each(:full, :error))
    expect send("safety leak 1 2 lawn=veto orchard=veto") == "unsaved leak 1 2"
    expect send("safety leak 1 3 lawn=veto orchard=veto") == "unsaved leak 1 3"
    wait(3s)
    expect warnings(since) == ["veto on orchard by leak isn't saved"]

    set_disk_fault(:ok)
    wait(3s)
    expect since.was_logged("veto on orchard placed by leak")
  })
}
