// The times to clear that organizers are shown, each with the place that holds people up.
import tasks
import ./capacity
import ./clearing { Loss, Time }
import ./flow
import ./grid { Grid }
import ./helper_thread
import ./layout { Layout }
import ./widths { Passage }

// How long the field takes to clear, with all its gates and after the worst loss. Each bottleneck
// is the way out of that time's slowest group, which is 0 m wide for those who are stranded.
pub data Clearance {
  time: Time,
  bottleneck: Passage,
  worst_loss: Loss,
  bottleneck_after_loss: Passage,
}

pub spec fn is_enough_time(layout: Layout, clearance: Clearance) -> Bool {
  capacity.can_clear(layout, none, clearance.time.seconds)
    and clearing.is_the_worst(layout, clearance.worst_loss)
}

// Returns none if no area has a head count.
pub fn measure(layout: Layout) -> Clearance? {
  claim if result is some(clearance) { is_enough_time(layout, clearance) }

  if not clearing.has_head_counts(layout) { return none }
  ((time, bottleneck), (worst_loss, bottleneck_after_loss)) = tasks.all(
    () => helper_thread.run(() => {
      found = clearing.time_to_clear(layout)
      (found, bottleneck_of(layout, found))
    }),
    () => helper_thread.run(() => {
      loss = clearing.worst_loss(layout)
      (loss, bottleneck_after(layout, loss))
    }),
  )

  Clearance { time, bottleneck, worst_loss, bottleneck_after_loss }
}

fn bottleneck_after(layout: Layout, loss: Loss) -> Passage {
  match loss {
    :strands(_) => Passage { width: 0, pinches: [] }
    :delays(gate, time) => bottleneck_of(layout.with_gate_shut(gate), time)
  }
}

fn bottleneck_of(layout: Layout, time: Time) -> Passage {
  ground = Grid.for_walking(layout)
  gates = ground.cells_of(layout, :gate)
  crowds = time.crowds.flat_map(name => ground.cells_in(layout.things[name].rect))
  Passage.at(layout, ground, flow.narrowest(ground, gates, crowds).cells, gates, crowds)
}

pub proof fn clearance_carries_over(a: Layout, b: Layout, clearance: Clearance) {
  require capacity.are_alike(a, b), is_enough_time(a, clearance)
  claim is_enough_time(b, clearance)

  capacity.times_carry_over(a, b, none, clearance.time.seconds)

  if clearance.worst_loss is :delays(_, time) {
    // The worst loss's time was enough without each gate in turn, and each of those carries over.
    prove every gate, thing in b.things {
      if thing.kind is :gate { capacity.can_clear(b, gate, time.seconds) }
    } by {
      if thing.kind is :gate { capacity.times_carry_over(a, b, gate, time.seconds) }
    }
  }
}
