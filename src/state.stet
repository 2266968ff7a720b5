// What's saved, and the one way to change it.
import server/saved_state
import server/store
import ./layout { Change, Layout }
import ./refusal { Refusal }
import ./things { Name }

// The layout is saved whole, since every rule is about all of it.
pub type State { pub readonly layout: Layout = Layout() }

pub State is store.Tables

pub State is saved_state.Stored {
  fn rules(_before: State, _after: State, edit _tx: saved_state.Tx) {}
}

pub const database = saved_state.Database<State>.new()

// Returns the new revision.
pub fn State.apply(edit self, change: Change, organizer: Name) -> Int fails Refusal {
  @layout.apply(change, organizer)
  @layout.revision
}
