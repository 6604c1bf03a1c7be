// Helpers for the tests that run the real main on a simulated network, disk and clock.
import tasks
import server/scenarios {
  Checkpoint, checkpoint, close, kill, main_host, power_loss, run_command, send_sigterm, start,
  udp_connect_to, wait, write_bytes, write_file,
}
import /src/main
import ./samples { park_file }

fn arguments(listen: Str) -> Text { "--park park.json --listen {listen}:8090 --data data" }

pub fn with_server(scenario: fn()) { with_park(park_file, scenario) }

pub fn with_park(text: Str, listen: Str = "127.0.0.1", scenario: fn()) {
  words = arguments(listen)
  scenarios.run(main.main, settings: words.words().list(), files: [("park.json", text)], scenario)
}

// Expects the server to refuse this park file, with a message that has `reason` in it.
pub fn expect_refusal(text: Str, reason: Str = "") {
  scenarios.run(main.main, autostart: false, files: [("park.json", text)], () => {
    result = run_command(arguments("127.0.0.1"))
    expect result.exit_code == 2 and result.stderr.contains("park.json")
    expect result.stderr.contains(reason)
  })
}

// ## Requests

// Sends one datagram, and returns the reply, which is empty if none comes within a second. Each has
// a socket of its own, so a late reply isn't taken for the next one's.
pub fn send(request: Str) -> Text { send_bytes(request, request) }

pub fn send_bytes(socket_name: Str, datagram: [u8]) -> Text {
  udp_connect_to(socket_name, 8090)
  reply = write_bytes(socket_name, datagram, 1s)
  close(socket_name)
  reply.bytes().utf8_lossy().trim_end()
}

// Sends the requests in order while the server is frozen, so that it takes them as one batch.
pub fn send_as_batch(requests: [Str]) -> List<Text> {
  main_host().pause(200ms)
  tasks.map_index(requests.size, i => {
    wait(10ms * i)
    send(requests[i])
  })
}

// ## Restarts

pub type Stop = sigterm | kill | power_loss

pub fn restart_after(stop: Stop) {
  match stop {
    :sigterm => send_sigterm()
    :kill => kill()
    :power_loss => power_loss()
  }

  start([])
}

pub fn restart_with(text: Str) {
  write_file("park.json", text)
  restart_after(:sigterm)
}

// ## Time

pub fn now() -> MonotonicTime {
  MonotonicTime.distant_past() + Duration.from_ms(checkpoint().at)
}

pub fn wait_until(since: Checkpoint, time: Duration) {
  wait(time - Duration.from_ms(checkpoint().at - since.at))
}
