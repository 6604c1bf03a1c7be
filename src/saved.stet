// The part of the park that's kept on disk.
import server/rules
import server/saved_state
import server/store
import ./heartbeat { Name }
import ./sender { Sender }

pub type State { senders: store.Table<Name, Sender> = store.Table() }
pub State is store.Tables

pub const database = saved_state.Database<State>.new()

pub State is saved_state.Stored {
  fn rules(_before: State, _after: State, edit _tx: saved_state.Tx) {}
}

pub fn load_senders() -> Map<Name, Sender> { database.state().senders.all().to_map() }

// Returns once the senders are on disk.
pub fn save_senders(senders: Map<Name, Sender>) {
  database.change(rules.no_caller(), (state, _) => {
    for name, sender in senders { state.senders.put(name, sender) }
  })
}
