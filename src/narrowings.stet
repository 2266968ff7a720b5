// Decides what a change narrowed, so that everyone can be told who did it.
import ./gates
import ./layout { Layout }
import ./survey { Survey }
import ./things { Kind, Name }

pub type Place =
  | way_out(Name)  // from a crowd area to all the gates, or from all the areas to a gate
  | everyones_way_out
  | opening(gate: Name)

// The widths are in metres.
pub data Narrowing { place: Place, was: Int, now: Int }

// Returns them in the order in which they're announced.
pub fn between(before: Survey, after: Survey) -> List<Narrowing> {
  claim has_every_smaller_opening(before.plan.layout, after.plan.layout, result)

  var found = of_ways_out(before, after, :crowd)

  // A gate's flow and everyone's way out also depend on where the crowds are, but they stand in
  // nobody's way.
  if after.layout().all_of(:crowd) == before.layout().all_of(:crowd) {
    found += of_ways_out(before, after, :gate) + of_everyones_way_out(before, after)
  }

  found + of_openings(before.layout(), after.layout())
}

fn of_ways_out(before: Survey, after: Survey, kind: Kind) -> List<Narrowing> {
  after.passages.filter_map((name, passage) => {
    if after.layout().things[name].kind != kind { return none }
    (was, now) = ((try before.passages.get(name)).width, passage.width)
    if now < was { Narrowing { place: :way_out(name), was, now } } else { none }
  })
}

fn of_everyones_way_out(before: Survey, after: Survey) -> List<Narrowing> {
  (some(was), some(now)) = (before.width_for_all, after.width_for_all) else return []
  if now < was { [Narrowing { place: :everyones_way_out, was, now }] } else { [] }
}

fn of_openings(before: Layout, after: Layout) -> List<Narrowing> {
  claim has_every_smaller_opening(before, after, result)

  after.all_of(:gate).filter_map(((name, gate)) => {
    earlier = try before.things.get(name)
    was = gates.measure_opening(before, earlier.rect)
    now = gates.measure_opening(after, gate.rect)
    if now < was { Narrowing { place: :opening(name), was, now } } else { none }
  })
}

spec fn has_every_smaller_opening(before: Layout, after: Layout, found: [Narrowing]) -> Bool {
  every name, gate in after.things {
    if gate.kind is :gate and before.things.get(name) is some(earlier) {
      (was, now) = (gates.opening(before, earlier.rect), gates.opening(after, gate.rect))
      if now < was { found.has(Narrowing { place: :opening(name), was, now }) }
    }
  }
}
