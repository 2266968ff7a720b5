// All the figures that organizers are shown of a plan, and when the last ones can be kept.
import tasks
import ./capacity
import ./clearing
import ./grid { Grid }
import ./layout { Layout }
import ./routes { Lane }
import ./safety { Known, SafeLayout }
import ./targets
import ./things { Name }
import ./timings { Clearance }
import ./widths { Passage }

pub type Survey {
  pub readonly plan: SafeLayout,
  // from each crowd area to all gates, and from all of them to each gate
  pub readonly passages: Map<Name, Passage>,
  // from all crowd areas together to all gates, while there are two or more of those areas
  pub readonly width_for_all: Int? = none,
  // from each crowd area's worst spot to the gate that's nearest to it
  pub readonly walks: Map<Name, Int>,
  pub readonly lanes: Map<Name, Lane>,
  // the crowd areas whose flow targets are met, with everyone leaving at once
  pub readonly flows_met: List<Name>,
  pub readonly clearance: Clearance? = none,  // while any area has a head count
}
  claim capacity.can_leave_together(@plan.layout, @flows_met)
  claim every name, passage in @passages {
    capacity.has_room_for(@plan.layout, name, passage.width)
  }

  claim if @width_for_all is some(width) { capacity.has_room_for(@plan.layout, none, width) }
  claim if @clearance is some(times) { timings.is_enough_time(@plan.layout, times) }

pub fn of(plan: SafeLayout) -> Survey {
  claim identical(result.plan, plan)

  layout = plan.layout
  lanes = lanes_of(layout)
  if layout.all_of(:crowd).is_empty() {
    return Survey { plan, passages: Map(), walks: Map(), lanes, flows_met: [] }
  }

  ground = Grid.for_walking(layout)
  walks = walks_of(layout, ground)
  (clearance, width_for_all, passages) = tasks.all(
    () => timings.measure(layout),
    () => widths.for_all(layout, ground),
    () => widths.of_each(layout, ground),
  )

  flows_met = targets.flows_met(layout)
  Survey { plan, passages, width_for_all, walks, lanes, flows_met, clearance }
}

// Gives just what `of` does. But a target, a lane width or a limit alters no width, walk or time,
// and those can take many seconds to measure.
pub fn Survey.next(self, plan: SafeLayout) -> Survey {
  claim identical(result.plan, plan)

  layout = plan.layout
  if not capacity.is_like(@layout(), layout) { return of(plan) }

  // The files and streams that showed the old widths and times can still be walked.
  prove every name, passage in @passages { capacity.has_room_for(layout, name, passage.width) } by {
    capacity.widths_carry_over(@plan.layout, layout, name, passage.width)
  }

  if @clearance is some(clearance) {
    proof timings.clearance_carries_over(@plan.layout, layout, clearance)
  }

  Survey { ..self, plan, lanes: lanes_of(layout), flows_met: targets.flows_met(layout) }
}

// What this survey can say of that layout's worst loss.
pub fn Survey.knowledge_of(self, layout: Layout) -> Known {
  claim if result is :worst_loss(loss) { clearing.is_the_worst(layout, loss) }

  clearance = @clearance else return :nothing
  if not capacity.is_like(@layout(), layout) { return :nothing }
  proof timings.clearance_carries_over(@plan.layout, layout, clearance)
  :worst_loss(clearance.worst_loss)
}

fn walks_of(layout: Layout, ground: Grid) -> Map<Name, Int> {
  distances = ground.distances_from(ground.cells_of(layout, :gate))
  Map.of(layout.all_of(:crowd), ((name, crowd)) => {
    walks = ground.cells_in(crowd.rect).map(cell => Int(distances[cell]))
    (name, walks.max() else panic("a rectangle has a cell"))
  })
}

fn lanes_of(layout: Layout) -> Map<Name, Lane> {
  routes.find_lanes(layout) catch _ { panic("a safe layout has its lanes") }
}

pub fn Survey.layout(self) -> read Layout { @plan.layout }

pub fn Survey.people_per_minute(self, passage: Passage) -> Int {
  passage.width * @layout().flow_rate
}
