// Measures a layout: how wide the ways out are, how long the walks, where the lanes run, and how
// long the field takes to clear.
import tasks
import ./capacity
import ./clearing { Loss, Time }
import ./flow
import ./geometry { Spot }
import ./grid { Grid }
import ./helper_thread
import ./layout { Layout }
import ./routes { Lane }
import ./safety { Known, SafeLayout }
import ./things { Name }
import ./widths { Passage }

// How long the field takes to clear, with all its gates and after the worst loss. Each bottleneck
// is the way out of that time's slowest group, which is 0 m wide for those who are stranded.
pub data Clearance {
  time: Time,
  bottleneck: Passage,
  worst_loss: Loss,
  bottleneck_after_loss: Passage,
}

pub spec fn is_enough_time(layout: Layout, clearance: Clearance) -> Bool {
  capacity.can_clear(layout, none, clearance.time.seconds)
    and clearing.is_the_worst(layout, clearance.worst_loss)
}

pub type Survey {
  pub readonly plan: SafeLayout,
  // from each crowd area to all gates, and from all of them to each gate
  pub readonly passages: Map<Name, Passage>,
  // from all crowd areas together to all gates, while there are two or more of those areas
  pub readonly width_for_all: Int? = none,
  // from each crowd area's worst spot to the gate that's nearest to it
  pub readonly walks: Map<Name, Int>,
  pub readonly lanes: Map<Name, Lane>,
  // the crowd areas whose flow targets are met, with everyone leaving at once
  pub readonly flows_met: List<Name>,
  pub readonly clearance: Clearance? = none,  // while any area has a head count
}
  claim capacity.can_leave_together(@plan.layout, @flows_met)
  claim every name, passage in @passages {
    capacity.has_room_for(@plan.layout, name, passage.width)
  }

  claim if @width_for_all is some(width) { capacity.has_room_for(@plan.layout, none, width) }
  claim if @clearance is some(times) { is_enough_time(@plan.layout, times) }

pub fn of(plan: SafeLayout) -> Survey {
  claim identical(result.plan, plan)

  layout = plan.layout
  lanes = lanes_of(layout)
  if layout.all_of(:crowd).is_empty() {
    return Survey { plan, passages: Map(), walks: Map(), lanes, flows_met: [] }
  }

  ground = Grid.for_walking(layout)
  walks = walks_of(layout, ground)
  (clearance, width_for_all, passages) = tasks.all(
    () => time_all(layout),
    () => widths.for_all(layout, ground),
    () => widths.of_each(layout, ground),
  )

  flows_met = judge_together(layout)
  Survey { plan, passages, width_for_all, walks, lanes, flows_met, clearance }
}

// Gives just what `of` does. But a target, a lane width or a limit alters no width, walk or time,
// and those can take many seconds to measure.
pub fn Survey.next(self, plan: SafeLayout) -> Survey {
  claim identical(result.plan, plan)

  layout = plan.layout
  if not capacity.is_like(@layout(), layout) { return of(plan) }

  prove every name, passage in @passages { capacity.has_room_for(layout, name, passage.width) } by {
    capacity.widths_carry_over(@plan.layout, layout, name, passage.width)
  }

  if @clearance is some(clearance) {
    proof clearance_carries_over(@plan.layout, layout, clearance)
  }

  Survey { ..self, plan, lanes: lanes_of(layout), flows_met: judge_together(layout) }
}

// What this survey can say of that layout's worst loss.
pub fn Survey.knowledge_of(self, layout: Layout) -> Known {
  claim if result is :worst_loss(loss) { clearing.is_the_worst(layout, loss) }

  clearance = @clearance else return :nothing
  if not capacity.is_like(@layout(), layout) { return :nothing }
  proof clearance_carries_over(@plan.layout, layout, clearance)
  :worst_loss(clearance.worst_loss)
}

proof fn clearance_carries_over(a: Layout, b: Layout, clearance: Clearance) {
  require capacity.are_alike(a, b), is_enough_time(a, clearance)
  claim is_enough_time(b, clearance)

  capacity.times_carry_over(a, b, none, clearance.time.seconds)
  if clearance.worst_loss is :delays(_, time) {
    prove every gate, thing in b.things {
      if thing.kind is :gate { capacity.can_clear(b, gate, time.seconds) }
    } by {
      if thing.kind is :gate { capacity.times_carry_over(a, b, gate, time.seconds) }
    }
  }
}

fn walks_of(layout: Layout, ground: Grid) -> Map<Name, Int> {
  distances = ground.distances_from(ground.cells_of(layout, :gate))
  Map.of(layout.all_of(:crowd), ((name, crowd)) => {
    walks = ground.cells_in(crowd.rect).map(cell => Int(distances[cell]))
    (name, walks.max() else panic("a rectangle has a cell"))
  })
}

fn lanes_of(layout: Layout) -> Map<Name, Lane> {
  routes.find_lanes(layout) catch _ { panic("a safe layout has its lanes") }
}

fn time_all(layout: Layout) -> Clearance? {
  claim if result is some(clearance) { is_enough_time(layout, clearance) }

  if not clearing.has_head_counts(layout) { return none }
  ((time, bottleneck), (worst_loss, bottleneck_after_loss)) = tasks.all(
    () => helper_thread.run(() => {
      found = clearing.time_to_clear(layout)
      (found, bottleneck_of(layout, found))
    }),
    () => helper_thread.run(() => {
      loss = clearing.worst_loss(layout)
      (loss, bottleneck_after(layout, loss))
    }),
  )

  Clearance { time, bottleneck, worst_loss, bottleneck_after_loss }
}

fn bottleneck_after(layout: Layout, loss: Loss) -> Passage {
  match loss {
    :strands(_) => Passage { width: 0, pinches: [] }
    :delays(gate, time) => bottleneck_of(layout.with_gate_shut(gate), time)
  }
}

fn bottleneck_of(layout: Layout, time: Time) -> Passage {
  ground = Grid.for_walking(layout)
  gates = ground.cells_of(layout, :gate)
  crowds = time.crowds.flat_map(name => ground.cells_in(layout.things[name].rect))
  Passage.at(layout, ground, flow.narrowest(ground, gates, crowds).cells, gates, crowds)
}

// Returns the crowd areas that are sure of their flow targets when everyone leaves at once.
fn judge_together(layout: Layout) -> List<Name> {
  claim capacity.can_leave_together(layout, result)

  ground = Grid.for_walking(layout)
  gates = ground.cells_of(layout, :gate)
  var names = List<Name>(), areas = List<flow.Area>()
  for (name, crowd) in layout.all_of(:crowd) {
    target = crowd.min_flow else continue
    names.push(name)

    // Every file has to cross its area's rim, so it may as well begin there.
    areas.push(flow.Area {
      cells: ground.rim_of(crowd.rect),
      need: target.ceil_div(layout.flow_rate),
    })
  }

  if names.is_empty() { return [] }

  helper_thread.run(() => {
    departure = flow.leave_together(ground, areas, gates)
    var met = List<Name>()
    for i, name in names {
      if departure.is_assured[i] { met.push(name) }
    }

    if not capacity.confirms_together(layout, met, departure.files) {
      panic("the search found more room than there is")
    }

    met
  })
}

pub fn Survey.layout(self) -> read Layout { @plan.layout }

pub fn Survey.people_per_minute(self, passage: Passage) -> Int {
  passage.width * @layout().flow_rate
}

// Wherever a line is drawn across a way out, the flow is no more than that line lets through.
pub proof fn no_flow_is_overstated(survey: Survey, name: Name, spots: [Spot]) {
  require survey.passages.has(name), capacity.is_cross_section(survey.plan.layout, name, spots)
  claim survey.people_per_minute(survey.passages[name]) <= spots.size * survey.plan.layout.flow_rate

  capacity.no_cross_section_is_narrower(
    survey.plan.layout,
    name,
    survey.passages[name].width,
    spots,
  )
}

// Wherever a line is drawn, the people behind it need no longer than the `clear` time. With any one
// gate lost, they need no longer than the `clear-without` time.
pub proof fn no_time_is_understated(
  survey: Survey,
  lost: Name?,
  seconds: Int,
  crowds: [Name],
  spots: [Spot],
) {
  require survey.clearance is some(clearance)
    and is_shown(survey.plan.layout, clearance, lost, seconds)
  require crowds.all_distinct(crowd => crowd),
    capacity.are_behind(survey.plan.layout, lost, crowds, spots)
  claim 60 * capacity.people_in(survey.plan.layout, crowds)
    <= seconds * survey.plan.layout.flow_rate * spots.size

  capacity.no_cross_section_needs_longer(survey.plan.layout, lost, seconds, crowds, spots)
}

spec fn is_shown(layout: Layout, clearance: Clearance, lost: Name?, seconds: Int) -> Bool {
  gate = lost else return seconds == clearance.time.seconds
  layout.things.get(gate) is some(thing)
    and thing.kind is :gate
    and clearance.worst_loss is :delays(_, time)
    and seconds == time.seconds
}
