// The server's loop, which hears a heartbeat, saves what it learned, and only then replies.
import error
import net
import tasks
import ./park { Park }
import ./protocol { Request }
import ./saved

const max_datagram_size = 65_535

// Serves until the task is canceled.
pub fn run(socket: net.Socket, edit park: Park) {
  while not tasks.is_canceled() {
    var bytes = List<u8>()
    match Udp.receive(socket, edit bytes, max_datagram_size) {
      :ok(_, peer) => {
        request = protocol.parse(bytes) else continue

        // A reply that can't be sent is one more lost packet.
        _ = Udp.reply(socket, peer, respond(edit park, request))
      }
      :refused | :timed_out | :canceled => {}
      :closed | :malformed => fail error.other("the socket failed")
    }
  }
}

fn respond(edit park: Park, request: Request) -> Text {
  match request {
    :heartbeat(heartbeat) => {
      was_fresh = park.hear(heartbeat, Clock.monotonic())
      if park.senders.get(heartbeat.sender) is some(sender) {
        saved.save_sender(heartbeat.sender, sender)
      }

      protocol.answer_text(heartbeat, park.answer(heartbeat, was_fresh, Clock.monotonic()))
    }
    :malformed => protocol.malformed_reply
  }
}
