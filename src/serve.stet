// The server's loop, which hears a batch of requests, saves what it learned, and only then replies.
//
// The park in memory runs ahead of the store, on purpose. If a heartbeat were a change to the
// store, a full disk would roll back a veto. This way it takes effect at once, and is saved when it
// can be.
import error
import net
import tasks
import ./batching { max_batch_size }
import ./heartbeat { Heartbeat, Name }
import ./park { Park }
import ./protocol { Request }
import ./saver { Saver }
import ./status { Query }

const max_datagram_size = 65_535
const save_retry_interval = 1s

data Datagram { peer: net.Peer, bytes: List<u8> }

// What's kept of a request between hearing it and replying. A malformed one can hold thousands of
// vetoes, which a whole batch hasn't the room for.
type Heard = heartbeat(Heartbeat, was_fresh: Bool) | status(Query) | hurry(zone: Name) | malformed

data Pending { peer: net.Peer, heard: Heard }

// Serves until the task is canceled.
pub fn run(socket: net.Socket, edit park: Park, take saver: Saver) {
  claim before Udp.reply(_, peer, bytes) {
    last reply_to(_, pending) returned text
      and bytes == text.bytes
      and identical(peer, pending.peer)
  }

  while not tasks.is_canceled() {
    patience = if park.is_saved() { forever } else { save_retry_interval }
    var batch = List<Pending>()
    for datagram in receive_batch(socket, patience) {
      request = protocol.parse(datagram.bytes) else continue
      batch.push(Pending { peer: datagram.peer, heard: hear(edit park, edit saver, request) })
    }

    saver.save(edit park)

    // A reply that can't be sent is one more lost packet.
    for pending in batch {
      _ = Udp.reply(socket, pending.peer, reply_to(edit park, pending))
    }
  }

  if not park.is_saved() {
    fail error.other("stopped with heartbeats that couldn't be saved")
  }
}

// Waits for a datagram, and returns it with those that are queued behind it, so that one sync of
// the disk covers them all. The batch is empty if nothing came in time.
fn receive_batch(socket: net.Socket, patience: Duration) -> List<Datagram> {
  var batch = List<Datagram>(), bytes = List<u8>()
  match tasks.limit_waits(patience, () => Udp.receive(socket, edit bytes, max_datagram_size)) {
    :ok(_, peer) => batch.push(Datagram { peer, bytes })
    :refused | :timed_out | :canceled => return []
    :closed | :malformed => fail error.other("the socket failed")
  }

  while batch.size < max_batch_size {
    var more = List<u8>()
    :ok(_, peer) = Udp.receive_now(socket, edit more, max_datagram_size) else break
    batch.push(Datagram { peer, bytes: more })
  }

  batch
}

fn hear(edit park: Park, edit saver: Saver, take request: Request) -> Heard {
  // The rules get every heartbeat as it was read, with the time, and their verdict is kept with it.
  claim if (old request) is :heartbeat(heartbeat) | :malformed(some(heartbeat)) {
    last Park.hear(_, heard, now) returned was_fresh
      and identical(heard, heartbeat)
      and (if result is :heartbeat(_, kept) { kept == was_fresh } else { true })
      and last Clock.monotonic returned time
      and time == now
  }

  claim match old request {
    :heartbeat(heartbeat) => result is :heartbeat(kept, _) and identical(kept, heartbeat)
    :status(query) => result == :status(query)
    :hurry(zone) => result == :hurry(zone)
    :malformed(_) => result is :malformed
  }

  match take request {
    :heartbeat(heartbeat) => {
      was_fresh = saver.hear(edit park, heartbeat)
      :heartbeat(heartbeat, was_fresh)
    }
    :status(query) => :status(query)
    :hurry(zone) => :hurry(zone)
    :malformed(vetoes) => {
      if vetoes is some(heartbeat) { _ = saver.hear(edit park, heartbeat) }
      :malformed
    }
  }
}

fn reply_to(edit park: Park, pending: Pending) -> Text {
  claim if pending.heard is :heartbeat(heartbeat, was_fresh) {
    last Park.answer(_, answered, as_fresh, now) returned answer
      and identical(answered, heartbeat)
      and as_fresh == was_fresh
      and last Clock.monotonic returned time
      and time == now
      and result == protocol.answer_text(heartbeat, answer)
  }

  // A hurry is judged by the address that it came from.
  claim before status.hurry(_, zone, asker, _) {
    pending.heard == :hurry(zone) and asker == pending.peer.endpoint()?.address
  }

  claim if pending.heard is :malformed { result == "error malformed\n" }

  now = Clock.monotonic()
  match pending.heard {
    :heartbeat(heartbeat, was_fresh) =>
      protocol.answer_text(heartbeat, park.answer(heartbeat, was_fresh, now))
    :status(query) =>
      protocol.report_text(status.report(park, query, pending.peer.endpoint()?.address, now))
    :hurry(zone) =>
      protocol.report_text(status.hurry(edit park, zone, pending.peer.endpoint()?.address, now))
    :malformed => protocol.malformed_reply
  }
}
