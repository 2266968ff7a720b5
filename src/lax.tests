// Saves a plan without checking that it's safe, as a build would whose rules for exits, lanes,
// overcrowding or the limit were looser.
import server/rules
import server/saved_state
import server/store
import ./layout { Layout }

data Plan { layout: Layout }

Plan is store.Row

type State { plan: Plan = Plan { layout: Layout() } }

State is store.Tables

State is saved_state.Stored {
  fn rules(_before: State, _after: State, edit _tx: saved_state.Tx) {}
}

const database = saved_state.Database<State>.new()

pub fn save(layout: Layout) {
  with saved_state.Store = database.open_in("data", saved_state.Options {}) {
    database.upkeep().run(() => {
      database.change(rules.no_caller(), (state, _) => state.plan = Plan { layout })
    })
  }
}
