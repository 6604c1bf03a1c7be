// Gives a heartbeat's text straight to the rules, with no loop, network or clock in between.
import /src/heartbeat { Heartbeat, Name }
import /src/layout { Layout }
import /src/park { Answer, Park }
import /src/protocol
import /src/sender { Sender }

pub const start = MonotonicTime.distant_past() + 1h

pub fn heartbeat_of(request: Str) -> Heartbeat {
  some(:heartbeat(heartbeat)) = protocol.parse(request) else panic("it's a heartbeat")
  heartbeat
}

// Returns the text of the answer that `respond` gives to a heartbeat, without its newline.
pub fn reply_to(request: Str, respond: fn(Heartbeat) -> Answer) -> Text {
  heartbeat = heartbeat_of(request)
  reply = protocol.answer_text(heartbeat, respond(heartbeat))
  reply.strip_suffix("\n") else panic("a reply is a whole line")
}

// A park, and what it has saved for its next start.
pub data Bench { park: Park, disk: Map<Name, Sender> = Map(), is_disk_working: Bool = true }

pub fn Bench.new(take park_layout: Layout, now: MonotonicTime = start) -> Bench {
  Bench { park: Park(park_layout, Map(), now) }
}

pub fn Bench.save(edit self) {
  if not @is_disk_working { return }
  senders = @park.next_save()
  for name, changed in senders { @disk[name] = changed }
  @park.mark_saved(senders)
}

// Has the park hear a heartbeat and save it, and returns whether it was fresh.
fn Bench.hear(edit self, heartbeat: Heartbeat, now: MonotonicTime) -> Bool {
  was_fresh = @park.hear(heartbeat, now)
  @save()
  was_fresh
}

// The heartbeat is heard and saved but not answered, so it reserves nothing.
pub fn Bench.send(edit self, request: Str, now: MonotonicTime = start) {
  _ = @hear(heartbeat_of(request), now)
}

pub fn Bench.send_malformed(edit self, request: Str, now: MonotonicTime) {
  some(:malformed(vetoes)) = protocol.parse(request) else panic("it's malformed")
  if vetoes is some(heartbeat) { _ = @hear(heartbeat, now) }
}

// The heartbeat is heard, saved and answered.
pub fn Bench.ask(edit self, request: Str, now: MonotonicTime = start) -> Text {
  reply_to(request, heartbeat => {
    was_fresh = @hear(heartbeat, now)
    @park.answer(heartbeat, was_fresh, now)
  })
}
