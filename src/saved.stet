// The part of the park that's kept on disk.
import server/rules
import server/saved_state
import server/store
import ./heartbeat { Name }
import ./sender { Sender, follows }

pub type State { senders: store.Table<Name, Sender> = store.Table() }
pub State is store.Tables

pub const database = saved_state.Database<State>.new()

pub State is saved_state.Stored {
  // This runs after every change, and nothing is saved if a rule is broken.
  fn rules(before: State, after: State, edit tx: saved_state.Tx) {
    moves_forward =
      after.senders.all_changes(before.senders, (_, was, now) => stamp_moves_forward(was, now))
    kept_moves_forward = tx.keeps_rule("a sender's epoch and number never go back", moves_forward)
    proved require kept_moves_forward

    keeps_verdicts =
      after.senders.all_changes(before.senders, (_, was, now) => verdicts_are_kept(was, now))
    kept_verdicts = tx.keeps_rule("a veto or a clear only gives way to a newer one", keeps_verdicts)
    proved require kept_verdicts
  }
}

fn stamp_moves_forward(was: Sender?, now: Sender?) -> Bool {
  earlier = was?.latest else return true
  now?.latest is some(later) and later >= earlier
}

// If a veto's stamp went back, an older clear could end it. If a clear were forgotten, an older
// veto could come back. Of a veto and a clear with the same stamp, the veto counts as the newer.
fn verdicts_are_kept(was: Sender?, now: Sender?) -> Bool {
  earlier = was else return true
  earlier.verdicts.all((zone, verdict) => {
    now?.verdicts.get(zone) is some(later)
      and (later == verdict
        or later.stamp > verdict.stamp
        or (later.stamp == verdict.stamp and later.wish is :forbid))
  })
}

pub fn load_senders() -> Map<Name, Sender> { database.state().senders.all().to_map() }

// Returns once the senders are on disk.
pub fn save_senders(senders: Map<Name, Sender>) {
  database.change(rules.no_caller(), (state, tx) => {
    for name, sender in senders {
      log_vetoes(edit tx, name, state.senders.get(name) else Sender(), sender)
    }

    state.put_senders(senders)
  })
}

// The park is never behind the store, so catching up changes nothing. But it means that the rules
// hold whatever this is given, and whatever an earlier save that failed has left behind.
pub fn State.put_senders(edit self, senders: Map<Name, Sender>) {
  claim every name: Name {
    follows(@row(name), (old self).row(name)) and follows(@row(name), senders.get(name))
  }

  // A sender that isn't behind the store is saved just as it is, and other rows are left alone.
  claim every name: Name {
    if senders.get(name) is some(sender) {
      if follows(sender, (old self).row(name)) { identical(@row(name), some(sender)) }
    } else {
      identical(@row(name), (old self).row(name))
    }
  }

  for name, sender in senders {
    var row = copy sender
    if @senders.get(name) is some(stored) { row.catch_up(stored) }
    @senders.put(name, row)
  }
}

pub spec fn State.row(self, name: Name) -> Sender? { @senders.row(name) }

fn log_vetoes(edit tx: saved_state.Tx, name: Name, was: Sender, now: Sender) {
  for zone, _ in now.verdicts {
    if now.vetoes(zone) == was.vetoes(zone) { continue }
    event = if now.vetoes(zone) { "placed" } else { "lifted" }
    tx.log_after_commit("veto on {zone} {event} by {name}")
  }
}
