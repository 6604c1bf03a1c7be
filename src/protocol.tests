test "a heartbeat has a name, an epoch and a number" {
  stamp = Stamp { epoch: 0, number: u64.max_value() }
  expect parse("control north 0 18446744073709551615\r\n")
    == :heartbeat(Heartbeat { sender: "north", stamp })
}

test "a heartbeat with a bad or missing part is malformed" {
  request = each(
    "control",
    "control north 1",
    "control north -1 1",
    "control north 1 18446744073709551616",
    "control North 1 1",
    "control abcdefghijklmnopqrstuvwxyz0123456 1 1",
  )
  expect parse(request) == :malformed
}

test "a reply is never taken for a request" (heartbeat: Heartbeat, answer: Answer) {
  expect parse(answer_text(heartbeat, answer)) is none
  expect parse(malformed_reply) is none
}
