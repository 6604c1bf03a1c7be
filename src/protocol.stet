// The text of requests and replies, which README.md describes.
import ./heartbeat { Heartbeat, Name, Role, Stamp, Wish }
import ./layout { max_zones }
import ./park { Answer }
import ./status { Query, Report }
import ./timing { lease_time }
import ./valve { Valve }

// A malformed request may still hold vetoes, which are heard as a heartbeat of their own.
pub type Request =
  | heartbeat(Heartbeat)
  | status(Query)
  | hurry(zone: Name)
  | malformed(vetoes: Heartbeat?)

// Returns none for a datagram that doesn't begin as a request does, which mustn't be answered. No
// reply begins that way, so two servers can't be set to answering each other forever.
pub fn parse(datagram: [u8]) -> Request? {
  // Nothing but a safety device's vetoes is ever taken from a malformed request.
  claim if result is some(:malformed(some(heartbeat))) { heartbeat.only_vetoes() }

  text = datagram.utf8_lossy()
  words = text.words().list()
  match words {
    ["control", ..] =>
      :heartbeat(parse_heartbeat(:control, words[1..]) else return :malformed(none))
    ["safety", ..] => match parse_heartbeat(:safety, words[1..]) {
      some(heartbeat) => :heartbeat(heartbeat)
      none => :malformed(salvage_vetoes(words[1..]))
    }
    ["status", "zones"] => :status(:zones)
    ["status", "senders"] => :status(:senders)
    ["status", "vetoes", zone] => :status(:vetoes(Name.of(zone) else return :malformed(none)))
    ["status", "main", name] => :status(:main(Name.of(name) else return :malformed(none)))
    ["hurry", zone] => :hurry(Name.of(zone) else return :malformed(none))
    ["status" | "hurry", ..] => :malformed(none)
    else => none
  }
}

fn parse_heartbeat(role: Role, words: [Str]) -> Heartbeat? {
  [name, epoch, number, ..] = words else return none
  stamp = Stamp { epoch: try epoch.to_u64(), number: try number.to_u64() }
  Heartbeat { role, sender: try Name.of(name), stamp, wishes: try parse_wishes(role, words[3..]) }
}

// Reads a malformed safety heartbeat as if it listed only its well-formed vetoes, however many.
fn salvage_vetoes(words: [Str]) -> Heartbeat? {
  var heartbeat = try parse_heartbeat(:safety, words.first_items(3))
  for word in words[3..] {
    if parse_zone_word(:safety, word) is some((zone, :forbid)) { heartbeat.wishes[zone] = :forbid }
  }

  if heartbeat.wishes.is_empty() { none } else { heartbeat }
}

fn parse_wishes(role: Role, words: [Str]) -> Map<Name, Wish>? {
  if words.size > max_zones { return none }
  var wishes = Map<Name, Wish>()
  for word in words {
    (zone, wish) = try parse_zone_word(role, word)

    // If a heartbeat says both things about a zone, the safe one counts.
    if wishes.get(zone) != :forbid { wishes[zone] = wish }
  }

  wishes
}

fn parse_zone_word(role: Role, word: Str) -> (Name, Wish)? {
  (name, value) = word.cut('=')
  (try Name.of(name), try parse_wish(role, try value))
}

table parse_wish(role: Role, word: Str) -> Wish? {
  :control | "open"   => :allow
  :control | "closed" => :forbid
  :safety  | "clear"  => :allow
  :safety  | "veto"   => :forbid
  _        | _        => none
}

pub const malformed_reply: Str = "error malformed\n"

// Every answer repeats the heartbeat's name and stamp, so that its sender can ignore a late one.
pub fn answer_text(heartbeat: Heartbeat, answer: Answer) -> Text {
  subject = "{heartbeat.sender} {stamp_text(heartbeat.stamp)}"
  match answer {
    :valves(valves) => "valves {subject} {lease_time.ms()}{pairs_text(valves, valve_text)}\n"
    :noted(standings) => "noted {subject}{pairs_text(standings, standing => standing.name)}\n"
    :unsaved => "unsaved {subject}\n"
    :stale(latest) => "stale {subject} {stamp_text(latest)}\n"
    :unknown_sender => "unknown {subject}\n"
  }
}

pub fn report_text(report: Report) -> Text {
  match report {
    :zones(valves) => "zones{pairs_text(valves, valve_text)}\n"
    :senders(senders) => "senders{pairs_text(senders, presence => presence.name)}\n"
    :vetoes(zone, senders) => "vetoes {zone}{senders.map(name => " {name}").join("")}\n"
    :main(name, reserved, capacity, line) =>
      "main {name} {reserved} {capacity}{pairs_text(line, valve_text)}\n"
    :unknown_zone => "error unknown-zone\n"
    :unknown_main => "error unknown-main\n"
    :not_in_line => "error not-in-line\n"
    :not_local => "error not-local\n"
  }
}

fn stamp_text(stamp: Stamp) -> Text { "{stamp.epoch} {stamp.number}" }

fn pairs_text<T>(pairs: Map<Name, T>, text: fn(T) -> Text) -> Text {
  pairs.map((name, value) => " {name}={text(value)}").join("")
}

fn valve_text(valve: Valve) -> Text {
  if valve is :open { "open" } else { "closed:{valve.name}" }
}
