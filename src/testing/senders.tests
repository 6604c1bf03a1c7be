// The senders' side of the protocol, for the tests that play the senders and the network.
import /src/heartbeat { Heartbeat, Name, Stamp }
import /src/valve { Valve }
import /src/world/controller { Reply }

pub fn request_text(heartbeat: Heartbeat) -> Text {
  var text =
    "{heartbeat.role.name} {heartbeat.sender} {heartbeat.stamp.epoch} {heartbeat.stamp.number}"
  for zone, wish in heartbeat.wishes {
    word = match (heartbeat.role, wish) {
      (:control, :allow) => "open"
      (:control, :forbid) => "closed"
      (:safety, :allow) => "clear"
      (:safety, :forbid) => "veto"
    }

    text.add(" {zone}={word}")
  }

  text
}

pub fn read_reply(text: Str) -> Reply? {
  words = text.words().list()
  ["valves", name, epoch, number, lease, ..] = words else return none
  var valves = Map<Name, Valve>()
  for word in words[5..] {
    (zone, value) = word.cut('=')
    valves[try Name.of(zone)] = try Valve.from_name((try value).trim_prefix("closed:"))
  }

  stamp = Stamp { epoch: try epoch.to_u64(), number: try number.to_u64() }
  Reply { name: try Name.of(name), stamp, lease: Duration.from_ms(try lease.to_int()), valves }
}

// A packet that's held is lost, unless a later step delivers it.
pub type Fate = prompt | reply_held | request_held

// How many packets ago one was sent.
pub type Age = Int where 0 <= it <= 3
