// The server's loop, which hears a batch of requests, saves what it learned, and only then replies.
//
// The park in memory runs ahead of the store, on purpose. If a heartbeat were a change to the
// store, a full disk would roll back a veto. This way it takes effect at once, and is saved when it
// can be.
import error
import net
import tasks
import ./park { Park }
import ./protocol { Request }
import ./saved
import ./status
import ./unsaved_vetoes { UnsavedVetoes }

const max_datagram_size = 65_535
const max_batch_size = 256
const save_timeout = 10s
const save_retry_interval = 1s

data Datagram { peer: net.Peer, bytes: List<u8> }

// A request that has been heard, and is waiting for its reply.
data Pending { peer: net.Peer, request: Request, was_fresh: Bool }

// Drops from the disk what a new park has forgotten, so that the next start needs no memory for it.
// If the disk is failing, `run` goes on trying to save.
pub fn save_pruning(edit park: Park) {
  if park.is_saved() { return }
  var vetoes = UnsavedVetoes()
  save(edit park, edit vetoes, true)
  if not park.is_saved() { return }
  tasks.uncanceled(save_timeout, () => saved.compact()) catch e {
    Log.line("can't compact the data, so the next start may need more memory: {e}")
  }
}

// Serves until the task is canceled.
pub fn run(socket: net.Socket, edit park: Park) {
  claim before Udp.reply(_, peer, bytes) {
    last reply_to(_, pending) returned text
      and bytes == text.bytes
      and identical(peer, pending.peer)
  }

  var vetoes = UnsavedVetoes()
  while not tasks.is_canceled() {
    was_saved = park.is_saved()
    var batch = List<Pending>()
    for datagram in receive_batch(socket, if was_saved { forever } else { save_retry_interval }) {
      request = protocol.parse(datagram.bytes) else continue
      if request is :heartbeat(heartbeat) | :malformed(some(heartbeat)) {
        vetoes.note(park, heartbeat)
      }

      batch.push(hear(edit park, datagram.peer, request))
    }

    save(edit park, edit vetoes, was_saved)

    // A reply that can't be sent is one more lost packet.
    for pending in batch {
      _ = Udp.reply(socket, pending.peer, reply_to(edit park, pending))
    }
  }

  if not park.is_saved() {
    fail error.other("stopped with heartbeats that couldn't be saved")
  }
}

// Waits for a datagram, and returns it with those that are queued behind it, so that one sync of
// the disk covers them all. The batch is empty if nothing came in time.
fn receive_batch(socket: net.Socket, patience: Duration) -> List<Datagram> {
  var batch = List<Datagram>(), bytes = List<u8>()
  match tasks.limit_waits(patience, () => Udp.receive(socket, edit bytes, max_datagram_size)) {
    :ok(_, peer) => batch.push(Datagram { peer, bytes })
    :refused | :timed_out | :canceled => return []
    :closed | :malformed => fail error.other("the socket failed")
  }

  while batch.size < max_batch_size {
    var more = List<u8>()
    :ok(_, peer) = Udp.receive_now(socket, edit more, max_datagram_size) else break
    batch.push(Datagram { peer, bytes: more })
  }

  batch
}

fn hear(edit park: Park, peer: net.Peer, take request: Request) -> Pending {
  // The rules get every heartbeat as it was read, with the time, and their verdict is kept with it.
  claim if (old request) is :heartbeat(heartbeat) | :malformed(some(heartbeat)) {
    last Park.hear(_, heard, now) returned was_fresh
      and identical(heard, heartbeat)
      and result.was_fresh == was_fresh
      and last Clock.monotonic returned time
      and time == now
  }

  claim if (old request) is :malformed(_) {
    result.request is :malformed(none)
  } else {
    identical(result.request, old request)
  }

  was_fresh = request is :heartbeat(heartbeat) | :malformed(some(heartbeat))
    and park.hear(heartbeat, Clock.monotonic())

  // A malformed request can hold thousands of vetoes, which a whole batch hasn't the room to keep.
  Pending {
    peer,
    request: if request is :malformed(_) { :malformed(none) } else { request },
    was_fresh,
  }
}

// `was_saved` says whether the previous save worked, so that an outage is only logged once.
fn save(edit park: Park, edit vetoes: UnsavedVetoes, was_saved: Bool) {
  // Senders are only marked as saved once the store has taken them, just as the park has them.
  claim before Park.mark_saved(marked, senders) {
    last saved.save_senders(written, _) returned _
      and identical(written, senders)
      and marked.has_unsaved(senders)
  }

  while not park.is_saved() {
    senders = park.next_save()
    tasks.uncanceled(save_timeout, () => saved.save_senders(senders, park.layout)) catch e {
      if was_saved { Log.line("can't save, so every zone is closed: {e}") }
      vetoes.log(park, saved.database.state().value, e)
      return
    }

    park.mark_saved(senders)
  }

  vetoes = UnsavedVetoes()
  if not was_saved { Log.line("saving works again") }
}

fn reply_to(edit park: Park, pending: Pending) -> Text {
  claim if pending.request is :heartbeat(heartbeat) {
    last Park.answer(_, answered, was_fresh, now) returned answer
      and identical(answered, heartbeat)
      and was_fresh == pending.was_fresh
      and last Clock.monotonic returned time
      and time == now
      and result == protocol.answer_text(heartbeat, answer)
  }

  // A hurry is judged by the address that it came from.
  claim before status.hurry(_, zone, asker, _) {
    pending.request == :hurry(zone) and asker == pending.peer.endpoint()?.address
  }

  claim if pending.request is :malformed(_) { result == "error malformed\n" }

  now = Clock.monotonic()
  match pending.request {
    :heartbeat(heartbeat) =>
      protocol.answer_text(heartbeat, park.answer(heartbeat, pending.was_fresh, now))
    :status(query) =>
      protocol.report_text(status.report(park, query, pending.peer.endpoint()?.address, now))
    :hurry(zone) =>
      protocol.report_text(status.hurry(edit park, zone, pending.peer.endpoint()?.address, now))
    :malformed(_) => protocol.malformed_reply
  }
}
