// What's saved.
import server/saved_state
import server/store
import ./safety { SafeLayout }

// The layout is saved whole, since every rule is about all of it.
pub type State { pub plan: SafeLayout = SafeLayout() }

pub State is store.Tables

pub State is saved_state.Stored {
  // These cover every way to write to the store, including any that's added later.
  fn rules(before: State, after: State, edit tx: saved_state.Tx) {
    (was, now) = (before.plan.layout, after.plan.layout)
    is_next = now.revision - 1 == was.revision or now == was

    // Otherwise confirmed changes could be undone, or one could go unannounced.
    kept_in_order = tx.keeps_rule("each save is the plan's next revision", is_next)
    proved require kept_in_order
    proved require safety.is_safe(now) or identical(now, was)
  }
}

pub const database = saved_state.Database<State>.new()
