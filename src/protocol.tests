test "a heartbeat has a name, an epoch, a number and its zones" {
  stamp = Stamp { epoch: 0, number: u64.max_value() }
  wishes = Map<Name, Wish>.of_pairs([("lawn", :allow), ("roses", :forbid)])
  expect parse("control north 0 18446744073709551615  lawn=open roses=closed\r\n")
    == :heartbeat(Heartbeat { role: :control, sender: "north", stamp, wishes })
}

test "a zone that's called both open and closed is closed" {
  zones = each("lawn=open lawn=closed", "lawn=closed lawn=open")
  expect parse("control north 1 1 {zones}") == parse("control north 1 1 lawn=closed")
}

test "a zone that's called both clear and vetoed is vetoed" {
  wishes = Map<Name, Wish>.of_pairs([("lawn", :forbid)])
  stamp = Stamp { epoch: 1, number: 2 }
  expect parse("safety leak 1 2 {each("lawn=clear lawn=veto", "lawn=veto lawn=clear")}")
    == :heartbeat(Heartbeat { role: :safety, sender: "leak", stamp, wishes })
}

test "a heartbeat may name as many zones as a park has, and no more" {
  expect parse("control north 1 1{" lawn=open".repeat(500)}") is some(:heartbeat(_))
  expect parse("control north 1 1{" lawn=open".repeat(501)}") == :malformed(none)
}

test "a heartbeat with a bad or missing part is malformed" {
  request = each(
    "control",
    "control north 1",
    "control north -1 1",
    "control north 1 18446744073709551616",
    "control North 1 1",
    "control abcdefghijklmnopqrstuvwxyz0123456 1 1",
    "control north 1 1 lawn",
    "control north 1 1 lawn=on",
    "control north 1 1 =open",
    "control north 1 1 lawn=veto",
    "safety leak 1 1 lawn=open",
  )
  expect parse(request) == :malformed(none)
}

test "nothing is taken from a bad safety heartbeat without a good name, stamp and veto" {
  request = each(
    "safety",
    "safety leak 1",
    "safety leak 1 lawn=veto roses=veto",
    "safety Leak 1 1 lawn=veto",
    "safety leak x 1 lawn=veto",
    "safety leak 1 18446744073709551616 lawn=veto",
    "safety leak 1 1 lawn=clear Pond=veto",
  )
  expect parse(request) == :malformed(none)
}

test "a safety heartbeat's 501st zone word leaves just its vetoes" {
  full = "safety leak 1 1{" lawn=clear".repeat(500)}"
  expect parse(full) is some(:heartbeat(_))
  expect parse("{full} lawn=clear") == :malformed(none)
  some(:heartbeat(veto)) = parse("safety leak 1 1 lawn=veto") else panic("it's a heartbeat")
  expect parse("{full} lawn=veto") == :malformed(veto)
}

test "a reply is never taken for a request" (heartbeat: Heartbeat, answer: Answer, report: Report) {
  expect parse(answer_text(heartbeat, answer)) is none
  expect parse(report_text(report)) is none
  expect parse(malformed_reply) is none
}
