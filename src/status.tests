import ./layout { Layout }

fn report_for(asker: Str) -> Report {
  empty = Park(Layout { zones: Map<Name, Name>(), safety_devices: Set<Name>() }, Map())
  report(empty, :zones, addr.parse(asker), Clock.monotonic())
}

test "only this machine gets a report" {
  expect report_for(each("127.0.0.1", "::1", "::ffff:127.0.0.1")) is :zones(_)
  expect report_for(each("192.168.1.7", "8.8.8.8", "fe80::1", "no address")) == :not_local
}
