// Measures a layout: how wide the ways out are, how long the walks, and where the lanes run.
import cores
import ./grid { Grid }
import ./layout { Layout }
import ./pinches { Pinch }
import ./routes { Lane }
import ./safety { SafeLayout }
import ./things { Name }

// A way out, at its narrowest. Its width is that of its pinches together.
pub data Passage { width: Int, pinches: List<Pinch> }

pub data Survey {
  plan: SafeLayout,
  // from each crowd area to all gates, and from all of them to each gate
  passages: Map<Name, Passage>,
  walks: Map<Name, Int>,  // from each crowd area's worst spot to the gate that's nearest to it
  lanes: Map<Name, Lane>,
}

pub fn of(plan: SafeLayout) -> Survey {
  layout = plan.layout
  lanes = routes.find_lanes(layout) catch _ { panic("a safe layout has its lanes") }
  var survey = Survey { plan, passages: Map(), walks: Map(), lanes }
  ground = Grid.for_walking(layout)
  crowds = layout.all_of(:crowd).map(((name, crowd)) => (name, ground.cells_in(crowd.rect)))
  gates = layout.all_of(:gate).map(((name, gate)) => (name, ground.cells_in(gate.rect)))
  if crowds.is_empty() { return survey }

  all_crowds = crowds.flat_map(((_, cells)) => cells)
  all_gates = gates.flat_map(((_, cells)) => cells)
  distances = ground.distances_from(all_gates)
  for (name, cells) in crowds {
    survey.walks[name] =
      cells.map(cell => Int(distances[cell])).max() else panic("a rectangle has a cell")
  }

  // This is nearly all of the work. It runs on helper threads, so the server keeps answering.
  survey.passages = Map.of_pairs(cores.map(crowds + gates, ((name, cells)) => {
    found = if layout.things[name].kind is :gate {
      pinches.narrowest_between(layout, ground, cells, all_crowds)
    } else {
      pinches.narrowest_between(layout, ground, all_gates, cells)
    }

    (name, Passage { width: found.sum(pinch => pinch.spots.size), pinches: found })
  }))

  survey
}

pub fn Survey.layout(self) -> read Layout { @plan.layout }

pub fn Survey.people_per_minute(self, passage: Passage) -> Int {
  passage.width * @layout().flow_rate
}
