// What a sender says in one message.

// The name of a sender or a zone.
pub type Name = Text where is_name(it), "must be 1 to 32 of a-z, 0-9 and -"

fn is_name(text: Str) -> Bool {
  1 <= text.size <= 32 and text.bytes.all(c => c is 'a'..='z' | '0'..='9' | '-')
}

// A message's place among its sender's messages. Stamps compare by epoch, and then by number.
pub data Stamp { epoch: u64, number: u64 }
pub Stamp is Ordered

// What a sender says about one zone's water.
pub type Wish = allow | forbid

pub data Heartbeat { sender: Name, stamp: Stamp, wishes: Map<Name, Wish> }

pub fn Heartbeat.allows_water(self, zone: Name) -> Bool { @wishes.get(zone) == :allow }
