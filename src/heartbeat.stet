// What a sender says in one message.

// The name of a sender or a zone.
pub type Name = Text where is_name(it), "must be 1 to 32 of a-z, 0-9 and -"

fn is_name(text: Str) -> Bool {
  1 <= text.size <= 32 and text.bytes.all(c => c is 'a'..='z' | '0'..='9' | '-')
}

// A message's place among its sender's messages. Stamps compare by epoch, and then by number.
pub data Stamp { epoch: u64, number: u64 }
pub Stamp is Ordered

// A controller asks for water, and a safety device may veto it.
pub type Role = control | safety

// What a sender says about one zone's water: a controller's open or closed, or a safety device's
// clear or veto.
pub type Wish = allow | forbid

pub data Heartbeat { role: Role, sender: Name, stamp: Stamp, wishes: Map<Name, Wish> }

pub spec fn Heartbeat.only_vetoes(self) -> Bool {
  @role is :safety and every _, wish in @wishes { wish is :forbid }
}
