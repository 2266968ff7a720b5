// Works out how long the field takes to clear, and which group of crowd areas is the slowest.
//
// There are too many groups to measure each. So this tries to get everyone out at some pace. If
// that jams, the group in the jam needs a slower pace, which is tried next: Dinkelbach's method.
// Every jam holds all of the slowest groups, so the last one is the slowest with the most areas.
import ./capacity { Evacuation, Stream }
import ./grid { Cell, Grid, unreached }
import ./layout { Layout }
import ./things { Name }
import ./traffic { AreaLoad, Traffic }

// The slowest group, in order of name, with its time rounded up.
pub data Time { seconds: Int, crowds: List<Name> }

// What losing a gate does.
pub type Loss =
  | strands(gate: Name)  // Some counted area is left with no way out.
  | delays(gate: Name, time: Time)

// Either no gate's loss breaks a limit, or this is the one that breaks it worst.
pub type Verdict = in_time | too_slow(Loss)

pub fn Loss.judge(self, limit: Int) -> Verdict {
  if self is :delays(_, time) and time.seconds <= limit { :in_time } else { :too_slow(self) }
}

// No gate's loss needs longer than this one.
pub spec fn is_the_worst(layout: Layout, loss: Loss) -> Bool {
  if loss is :delays(_, time) {
    capacity.can_clear_whichever_gate_is_lost(layout, time.seconds)
  }
}

// This many people have to pass through this many metres. It's a fraction, so that it's exact.
data Pace { people: Int, width: Int }

data Counted { name: Name, people: Int, rim: List<Cell> }

pub fn has_head_counts(layout: Layout) -> Bool {
  layout.things.any((_, thing) => thing.people is not none)
}

// In all that follows, some area has to have a head count, and every area has to reach every gate.

pub fn time_to_clear(layout: Layout) -> Time {
  claim capacity.can_clear(layout, none, result.seconds)

  var latest = Traffic {}
  time_over(layout, none, 0, edit latest) else panic("nobody gets out in no time")
}

// The loss that strands someone or else gives the most whole seconds. Of several, it's that of the
// first gate by name.
pub fn worst_loss(layout: Layout) -> Loss {
  claim is_the_worst(layout, result)

  :too_slow(loss) = judge_losses(layout, 0) else panic("nobody gets out in no time")
  loss
}

// Gives the same as `worst_loss(layout).judge(limit)`, but it's faster, since it needn't time a
// loss that keeps the limit.
pub fn judge_losses(layout: Layout, limit: Int) -> Verdict {
  claim match result {
    :in_time => capacity.can_clear_whichever_gate_is_lost(layout, limit)
    :too_slow(loss) => is_the_worst(layout, loss)
  }

  gates = layout.all_of(:gate)
  for (gate, _) in gates {
    if strands_someone(layout.with_gate_shut(gate)) { return :too_slow(:strands(gate)) }
  }

  // The widest gate is often the worst, and showing that another is no worse takes only one try.
  var verdict = Verdict.in_time, longest = limit, latest = Traffic {}
  widest_first = gates.sorted_by(((_, it)) => -it.rect.width * it.rect.height)
  for done, (gate, _) in widest_first {
    invariant longest == if verdict is :too_slow(:delays(_, time)) { time.seconds } else { limit }
    invariant every tried in widest_first[..done] { capacity.can_clear(layout, tried.0, longest) }

    wins_a_tie = verdict is :too_slow(:delays(other, _)) and gate < other
    bar = if wins_a_tie { longest - 1 } else { longest }
    var trial = copy latest
    found = time_over(layout, gate, bar, edit trial)

    // Each reuse splits the streams further, so all at one pace begin from the same traffic.
    if trial.per_cell != latest.per_cell { latest = trial }
    if found is some(time) {
      (longest, verdict) = (time.seconds, :too_slow(:delays(gate, time)))
    }

    proof capacity.more_time_is_enough(layout, gate, found?.seconds else bar, longest)
  }

  verdict
}

// Whether some area with a head count has no way to a gate.
fn strands_someone(layout: Layout) -> Bool {
  ground = Grid.for_walking(layout)
  distances = ground.distances_from(ground.cells_of(layout, :gate))
  layout.things.any((_, thing) => {
    thing.people is not none and distances[ground.cell(thing.rect.x, thing.rect.y)] == unreached
  })
}

// Returns none if the field clears within `seconds`.
fn time_over(layout: Layout, lost: Name?, seconds: Int, edit latest: Traffic) -> Time? {
  claim capacity.can_clear(layout, lost, result?.seconds else seconds)
  claim if result is some(time) { time.seconds > seconds }

  (slowest, evacuation) = match lost {
    some(gate) => search(layout.with_gate_shut(gate), seconds, edit latest)
    none => search(layout, seconds, edit latest)
  }

  if slowest is some(time) and time.seconds <= seconds {
    panic("a jam takes longer than was tried")
  }

  if not capacity.confirms_time(layout, lost, slowest?.seconds else seconds, evacuation) {
    panic("the search found more room than there is")
  }

  slowest
}

fn search(layout: Layout, seconds: Int, edit latest: Traffic) -> (Time?, Evacuation) {
  ground = Grid.for_walking(layout)
  gates = ground.cells_of(layout, :gate)

  // Everyone has to cross their area's rim, so they may as well begin there.
  counted = layout.all_of(:crowd).filter_map(((name, crowd)) => {
    some(Counted { name, people: try crowd.people, rim: ground.rim_of(crowd.rect) })
  })

  var pace = Pace { people: seconds * layout.flow_rate, width: 60 }, slowest: Time? = none
  loop {
    areas = counted.map(it => AreaLoad { cells: it.rim, load: it.people * pace.width })
    jam = latest.reroute(ground, areas, gates, pace.people) else break
    pace = Pace { people: jam.areas.sum(area => counted[area].people), width: jam.width }
    slowest = Time {
      seconds: (pace.people * 60).ceil_div(pace.width * layout.flow_rate),
      crowds: jam.areas.map(area => counted[area].name),
    }
  }

  streams = latest.streams.map(stream => {
    walk = stream.walk.map(cell => ground.position(cell))
    Stream { crowd: counted[stream.area].name, shares: stream.amount, walk }
  })

  (slowest, Evacuation { shares_per_person: pace.width, streams })
}
