// The field and all that stands on it. Only this module can edit a Layout, and it keeps things
// apart and on the field.
import server/store
import ./geometry { Field }
import ./refusal { Refusal }
import ./things { Name, Thing }

pub type Change = place(Name, Thing)

pub type Layout {
  pub readonly revision: Int = 0,  // how many changes have been made
  pub readonly field: Field = Field { width: 100, height: 60 },
  pub readonly things: Map<Name, Thing> = Map(),
}

pub Layout is store.Row

pub fn Layout.new() -> Layout { Layout {} }

pub fn Layout.apply(edit self, change: Change) fails Refusal {
  match change {
    :place(name, thing) => @place(name, thing)
  }

  @revision += 1
}

fn Layout.place(edit self, name: Name, thing: Thing) fails Refusal {
  if @things.has(name) { fail Refusal.exists(name) }
  if @things.count((_, other) => other.kind == thing.kind) >= thing.kind.max_count {
    fail Refusal.too_many(thing.kind)
  }

  @put(name, thing)
}

// Adds a thing, or replaces the one that has this name.
fn Layout.put(edit self, name: Name, thing: Thing) fails Refusal {
  check_fits(@field, name, thing)
  for other_name, other in @things {
    if other_name != name and other.rect.overlaps(thing.rect) { fail Refusal.overlaps(other_name) }
  }

  @things[name] = thing
}

fn check_fits(field: Field, name: Name, thing: Thing) fails Refusal {
  if not field.holds(thing.rect) { fail Refusal.outside(name) }
  if thing.kind is :gate and not field.has_on_edge(thing.rect) { fail Refusal.off_edge(name) }
}
