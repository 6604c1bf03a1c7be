import fake_net
import net
import sockets { InterfaceAddress }
import tasks
import server/scenarios { TestHost, host, main_host }
import ./layout { Layout }
import ./testing/samples { east_park, park_file }
import ./testing/scene { with_park }

fn report_for(asker: Str) -> Report {
  empty =
    Park(Layout { zones: Map<Name, Name>(), safety_devices: Set<Name>() }, Map(), Clock.monotonic())
  report(empty, :zones, addr.parse(asker), Clock.monotonic())
}

test "only this machine gets a report" with fake_net {
  fake_net.Network.set_interfaces([[interface("192.168.1.5"), interface("fd00::5")]])
  expect report_for(each("127.0.0.1", "::1", "::ffff:127.0.0.1")) is :zones(_)
  expect report_for(each("192.168.1.5", "fd00::5", "::ffff:192.168.1.5")) is :zones(_)
  expect report_for(each("192.168.1.7", "8.8.8.8", "fe80::1", "no address")) == :not_local
}

test "if the machine's addresses can't be listed, only loopback gets a report" with fake_net {
  fake_net.Network.set_interfaces([[]])
  expect report_for("127.0.0.1") is :zones(_)
  expect report_for("192.168.1.5") == :not_local
}

// ## On a private network

// Gives the server's machine an address on the network, as well as loopback.
fn join_network() {
  fake_net.Network.set_interfaces([[interface("127.0.0.1"), interface(main_host().address())]])
}

fn interface(text: Str) -> InterfaceAddress {
  address = addr.parse(text) else panic("it's an address")
  InterfaceAddress { device: 1, name: "any", address, prefix_bits: 8 }
}

// Sends a request to the server's address on the network, and returns the reply.
fn send_from(machine: TestHost, request: Str) -> Text {
  reply = machine.run_function(() => {
    :ok(socket) = Udp.connect(net.any_host(main_host().address()), 8090) else panic("it connects")
    _ = Udp.write(socket, request)
    var bytes = List<u8>()
    _ = tasks.limit_waits(1s, () => Udp.receive(socket, edit bytes, 65_535))
    bytes
  })

  reply.utf8_lossy().trim_end()
}

test "a server that listens on the network gives its own machine the status" with scenarios {
  with_park(park_file, listen: "10.0.0.1", () => {
    join_network()
    expect send_from(main_host(), "status vetoes lawn") == "vetoes lawn"
  })
}

test "wherever the server listens, any machine is heard, and just its own gets a report"
    with scenarios {
  with_park(park_file, listen: each("10.0.0.1", "0.0.0.0", "[::]"), () => {
    join_network()
    is_own = each(false, true)
    machine = if is_own { main_host() } else { host("desk") }
    expect send_from(machine, "safety leak 1 1 lawn=veto") == "noted leak 1 1 lawn=veto"
    for (query, text) in [
      ("status zones", "zones lawn=closed:vetoed roses=closed:quiet meadow=closed:quiet"),
      ("status senders", "senders north=quiet south=quiet leak=live wind=quiet"),
      ("status vetoes lawn", "vetoes lawn leak"),
      ("status main east", "error unknown-main"),
    ] {
      expect send_from(machine, query) == if is_own { text } else { "error not-local" }
    }
  })
}

test "wherever the server listens, just its own machine can hurry a zone" with scenarios {
  with_park(east_park, listen: each("10.0.0.1", "0.0.0.0", "[::]"), () => {
    join_network()
    desk = host("desk")
    _ = send_from(desk, "control north 1 4 lawn=open roses=open")
    _ = send_from(desk, "control south 1 5 meadow=open")
    for zone in ["meadow", "pond", "orchard"] {
      expect send_from(desk, "hurry {zone}") == "error not-local"
    }

    expect send_from(desk, "hurry Meadow") == "error malformed"
    expect send_from(main_host(), "status main east")
      == "main east 0 100 lawn=closed:waiting roses=closed:waiting meadow=closed:waiting"
    expect send_from(main_host(), "hurry meadow")
      == "main east 0 100 meadow=closed:waiting lawn=closed:waiting roses=closed:waiting"
  })
}
