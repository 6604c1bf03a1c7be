// The part of the park that's kept on disk.
import server/rules
import server/saved_state
import server/store
import ./heartbeat { Name }
import ./sender { Sender }

pub type State { senders: store.Table<Name, Sender> = store.Table() }
pub State is store.Tables

pub const database = saved_state.Database<State>.new()

pub State is saved_state.Stored {
  // This runs after every change, and nothing is saved if a rule is broken.
  fn rules(before: State, after: State, edit tx: saved_state.Tx) {
    moves_forward =
      after.senders.all_changes(before.senders, (_, was, now) => stamp_moves_forward(was, now))
    tx.guard_rule("a sender's epoch and number never go back", moves_forward)

    keeps_vetoes =
      after.senders.all_changes(before.senders, (_, was, now) => vetoes_are_kept(was, now))
    tx.guard_rule("only a newer clear ends a veto", keeps_vetoes)
  }
}

fn stamp_moves_forward(was: Sender?, now: Sender?) -> Bool {
  earlier = was?.latest else return true
  now?.latest is some(later) and later >= earlier
}

fn vetoes_are_kept(was: Sender?, now: Sender?) -> Bool {
  earlier = was else return true
  earlier.verdicts.all((zone, verdict) => {
    verdict.wish is :allow
      or (now?.verdicts.get(zone) is some(later)
        and (later.wish is :forbid or later.stamp > verdict.stamp))
  })
}

pub fn load_senders() -> Map<Name, Sender> { database.state().senders.all().to_map() }

// Returns once the senders are on disk.
pub fn save_senders(senders: Map<Name, Sender>) {
  database.change(rules.no_caller(), (state, tx) => {
    for name, sender in senders {
      log_vetoes(edit tx, name, state.senders.get(name) else Sender(), sender)
      state.senders.put(name, sender)
    }
  })
}

fn log_vetoes(edit tx: saved_state.Tx, name: Name, was: Sender, now: Sender) {
  for zone, _ in now.verdicts {
    if now.vetoes(zone) == was.vetoes(zone) { continue }
    event = if now.vetoes(zone) { "placed" } else { "lifted" }
    tx.log_after_commit("veto on {zone} {event} by {name}")
  }
}
