// How many senders veto each zone, so that asking about a zone doesn't take a look at every sender.
import ./heartbeat { Name }
import ./sender { Sender }

pub type Tally { counts: Map<Name, Int> = Map() }

pub fn Tally.vetoes_on(self, zone: Name) -> Int { @counts.get(zone) else 0 }

pub spec fn Tally.is_of(self, senders: Map<Name, Sender>) -> Bool {
  every zone: Name {
    @vetoes_on(zone) == senders.values().count(sender => sender.vetoes(zone))
  }
}

pub fn Tally.new(senders: Map<Name, Sender>) -> Tally {
  claim result.is_of(senders)

  var tally = Tally {}
  for at in 0..senders.size {
    invariant every zone: Name {
      tally.vetoes_on(zone) == senders.values()[..at].count(sender => sender.vetoes(zone))
    }

    tally.add(senders.value_at(at))
  }

  tally
}

pub fn Tally.add(edit self, sender: Sender) {
  claim every zone: Name {
    @vetoes_on(zone) == (old self).vetoes_on(zone) + Int(sender.vetoes(zone))
  }

  for zone, verdict in sender.verdicts {
    if verdict.wish is :forbid { @counts.get_or_insert(zone, 0) += 1 }
  }
}

pub fn Tally.remove(edit self, sender: Sender) {
  claim every zone: Name {
    @vetoes_on(zone) == (old self).vetoes_on(zone) - Int(sender.vetoes(zone))
  }

  for zone, verdict in sender.verdicts {
    if verdict.wish is :forbid { @counts.get_or_insert(zone, 0) -= 1 }
  }
}
