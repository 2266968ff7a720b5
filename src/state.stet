// What's saved.
import server/saved_state
import server/store
import ./safety { SafeLayout }

// The layout is saved whole, since every rule is about all of it.
pub type State { pub plan: SafeLayout = SafeLayout() }

pub State is store.Tables

pub State is saved_state.Stored {
  fn rules(_before: State, _after: State, edit _tx: saved_state.Tx) {}
}

pub const database = saved_state.Database<State>.new()
