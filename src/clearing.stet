// Works out how long the field takes to clear, and which group of crowd areas is the slowest.
//
// There are too many groups to measure each. So this tries to get everyone out at some pace. If
// that jams, the group in the jam needs a slower pace, which is tried next: Dinkelbach's method.
// Every jam holds all of the slowest groups, so the last one is the slowest with the most areas.
import ./capacity { Evacuation, Stream }
import ./grid { Cell, Grid }
import ./layout { Layout }
import ./things { Name }
import ./traffic

// The slowest group, in order of name, with its time rounded up.
pub data Time { seconds: Int, crowds: List<Name> }

// The time to clear without this gate. There's none if it's the only one.
pub data Loss { gate: Name, time: Time? }

// This many people have to pass through this many metres. It's a fraction, so that it's exact.
data Pace { people: Int, width: Int }

pub fn has_head_counts(layout: Layout) -> Bool {
  layout.things.any((_, thing) => thing.people is not none)
}

// In all that follows, some area has to have a head count, and every area has to reach every gate.

pub fn time_to_clear(layout: Layout) -> Time {
  claim capacity.can_clear(layout, none, result.seconds)

  time_over(layout, none, 0) else panic("nobody gets out in no time")
}

// The gate whose loss gives the most whole seconds, or the first by name of several. Returns none
// if no loss gives more than `seconds`.
pub fn worst_loss_over(layout: Layout, seconds: Int) -> Loss? {
  claim if result is none { capacity.can_clear_whichever_gate_is_lost(layout, seconds) }
  claim if result?.time is some(time) {
    capacity.can_clear_whichever_gate_is_lost(layout, time.seconds)
  }

  gates = layout.all_of(:gate)
  if gates is [(gate, _)] { return Loss { gate, time: none } }

  // Most gates are no worse than an earlier one, which takes only one try to show.
  var worst: Loss? = none, longest = seconds
  for (gate, _) in gates {
    time = time_over(layout, gate, longest) else continue
    (longest, worst) = (time.seconds, Loss { gate, time })
  }

  worst
}

// Returns none if the field clears within `seconds`.
fn time_over(layout: Layout, lost: Name?, seconds: Int) -> Time? {
  claim capacity.can_clear(layout, lost, result?.seconds else seconds)

  (slowest, evacuation) = search(layout, lost, seconds)
  if not capacity.confirms_time(layout, lost, slowest?.seconds else seconds, evacuation) {
    panic("the search found more room than there is")
  }

  slowest
}

fn search(layout: Layout, lost: Name?, seconds: Int) -> (Time?, Evacuation) {
  ground = Grid.for_walking(layout)
  gates = open_gates(layout, ground, lost)

  // Everyone has to cross their area's rim, so they may as well begin there.
  counted = layout.all_of(:crowd)
    .filter_map(((name, crowd)) => { some((name, try crowd.people, ground.rim_of(crowd.rect))) })

  var pace = Pace { people: seconds * layout.flow_rate, width: 60 }, slowest: Time? = none
  loop {
    areas = counted.map(((_, people, cells)) => traffic.Area { cells, load: people * pace.width })
    match take traffic.route(ground, areas, gates, pace.people) {
      :jammed(jam) => {
        pace = Pace { people: jam.areas.sum(area => Int(counted[area].1)), width: jam.width }
        slowest = Time {
          seconds: (pace.people * 60).ceil_div(pace.width * layout.flow_rate),
          crowds: jam.areas.map(area => counted[area].0),
        }
      }
      :all_out(found) => {
        streams =
          found.map(it => Stream { crowd: counted[it.area].0, shares: it.amount, walk: it.walk })
        return (slowest, Evacuation { shares_per_person: pace.width, streams })
      }
    }
  }
}

fn open_gates(layout: Layout, ground: Grid, lost: Name?) -> List<Cell> {
  gates = layout.all_of(:gate).filter(((name, _)) => lost != name)
  gates.flat_map(((_, gate)) => ground.cells_in(gate.rect))
}
