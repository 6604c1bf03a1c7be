// The part of the park that's kept on disk.
import server/rules
import server/saved_state
import server/store
import ./batching { fits_one_save }
import ./heartbeat { Name }
import ./layout { Layout }
import ./sender { Sender, keeps_all_but_obsolete_clears, keeps_everything }

pub type State { senders: store.Table<Name, Sender> = store.Table() }
pub State is store.Tables

pub fn State.new() -> State { State {} }

pub const database = saved_state.Database<State>.new()

pub State is saved_state.Stored {
  // This runs after every change, and nothing is saved if a rule is broken.
  fn rules(before: State, after: State, edit tx: saved_state.Tx) {
    moves_forward =
      after.senders.all_changes(before.senders, (_, was, now) => stamp_moves_forward(was, now))
    kept_moves_forward = tx.keeps_rule("a sender's epoch and number never go back", moves_forward)
    proved require kept_moves_forward

    keeps_verdicts =
      after.senders.all_changes(before.senders, (_, was, now) => verdicts_are_kept(was, now))
    kept_verdicts = tx.keeps_rule("a veto or a clear only gives way to a newer one", keeps_verdicts)
    proved require kept_verdicts
  }
}

fn stamp_moves_forward(was: Sender?, now: Sender?) -> Bool {
  earlier = was?.latest else return true
  now?.latest is some(later) and later >= earlier
}

// If a veto's stamp went back, an older clear could end it. Of a veto and a clear with the same
// stamp, the veto counts as the newer. Which clears may be forgotten depends on the park file, so
// that's left to the claims of `put_senders`.
fn verdicts_are_kept(was: Sender?, now: Sender?) -> Bool {
  earlier = was else return true
  earlier.verdicts.all((zone, verdict) => {
    match now?.verdicts.get(zone) {
      some(later) => later == verdict
        or later.stamp > verdict.stamp
        or (later.stamp == verdict.stamp and later.wish is :forbid)
      none => verdict.wish is :allow
    }
  })
}

pub fn load_senders() -> Map<Name, Sender> {
  claim any saved_state.Database<State>.state(_) returned state { state.holds_exactly(result) }

  database.state().all_senders()
}

pub fn State.all_senders(self) -> Map<Name, Sender> {
  claim @holds_exactly(result)

  @senders.all().to_map()
}

pub fn State.has_veto(self, name: Name, zone: Name) -> Bool {
  @senders.read(name, sender => sender.vetoes(zone)) == true
}

pub spec fn State.holds_exactly(self, senders: Map<Name, Sender>) -> Bool {
  every name: Name { identical(@row(name), senders.get(name)) }
}

// Returns once the senders are on disk.
pub fn save_senders(senders: Map<Name, Sender>, park_layout: Layout) {
  // A save that's too large for the store, the memory or its time limit would fail at every retry.
  proved require fits_one_save(senders)
  claim if succeeds { saved_state.Database.change returned _ }

  database.change(rules.no_caller(), (state, tx) => {
    claim state.has_taken(senders, old state, park_layout)

    for name, sender in senders {
      log_vetoes(edit tx, name, state.senders.get(name) else Sender(), sender)
    }

    state.put_senders(senders, park_layout)
  })
}

// Rewrites the store's files. Until then, a start still reads the rows that have been replaced.
pub fn compact() { database.erase_removed_data() }

// The park is never behind the store, so catching up changes nothing. But it means that the rules
// hold whatever this is given, and whatever an earlier save that failed has left behind.
pub fn State.put_senders(edit self, senders: Map<Name, Sender>, park_layout: Layout) {
  claim every name: Name {
    keeps_all_but_obsolete_clears(@row(name), (old self).row(name), name, park_layout)
      and keeps_everything(@row(name), senders.get(name))
  }

  claim @has_taken(senders, old self, park_layout)

  for name, sender in senders {
    var row = copy sender
    if @senders.get(name) is some(stored) { row.catch_up(stored, name, park_layout) }
    @senders.put(name, row)
  }
}

// Whether each sender that wasn't behind the store is saved just as it is, and no other row
// changed.
spec fn State.has_taken(
  self,
  senders: Map<Name, Sender>,
  before: State,
  park_layout: Layout,
) -> Bool {
  every name: Name {
    if senders.get(name) is some(sender) {
      if keeps_all_but_obsolete_clears(sender, before.row(name), name, park_layout) {
        identical(@row(name), some(sender))
      }
    } else {
      identical(@row(name), before.row(name))
    }
  }
}

pub spec fn State.row(self, name: Name) -> Sender? { @senders.row(name) }

fn log_vetoes(edit tx: saved_state.Tx, name: Name, was: Sender, now: Sender) {
  for zone, _ in now.verdicts {
    if now.vetoes(zone) == was.vetoes(zone) { continue }
    event = if now.vetoes(zone) { "placed" } else { "lifted" }
    tx.log_after_commit("veto on {zone} {event} by {name}")
  }
}
