// Helpers for the tests that run the real main on a simulated network, disk and clock.
import tasks
import server/scenarios {
  Checkpoint, checkpoint, write_file, close, kill, power_loss, send_sigterm, set_disk_fault, start,
  udp_connect_to, wait, write_bytes,
}
import ./main

pub const arguments = "--park park.json --listen 127.0.0.1:8090 --data data"
pub const park_file: Str = embed "../park.json"

pub fn with_server(scenario: fn()) { with_park(park_file, scenario) }

pub fn with_park(text: Str, scenario: fn()) {
  scenarios.run(
    main.main,
    settings: arguments.words().list(),
    files: [("park.json", text)],
    scenario,
  )
}

// Sends one datagram, and returns the reply, which is empty if none comes within a second. Each has
// a socket of its own, so a late reply isn't taken for the next one's.
pub fn send(request: Str) -> Text { send_bytes(request, request) }

pub fn send_bytes(socket_name: Str, datagram: [u8]) -> Text {
  udp_connect_to(socket_name, 8090)
  reply = write_bytes(socket_name, datagram, 1s)
  close(socket_name)
  reply.bytes().utf8_lossy().trim_end()
}

// Sends the requests while the server is busy saving, so that it takes them as one batch.
pub fn send_as_batch(requests: [Str]) -> List<Text> {
  set_disk_fault(:slow(200ms))
  all: List<Str> = ["safety wind 0 0"] + requests
  replies = tasks.map_index(all.size, i => {
    wait(10ms * i)
    send(all[i])
  })

  copy replies[1..]
}

pub type Stop = sigterm | kill | power_loss

pub fn restart_after(stop: Stop) {
  match stop {
    :sigterm => send_sigterm()
    :kill => kill()
    :power_loss => power_loss()
  }

  start([])
}

pub fn restart_with(text: Str) {
  write_file("park.json", text)
  restart_after(:sigterm)
}

pub fn wait_until(since: Checkpoint, time: Duration) {
  wait(time - Duration.from_ms(checkpoint().at - since.at))
}
