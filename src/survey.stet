// Measures a layout: how wide the ways out are, how long the walks, where the lanes run, and how
// long the field takes to clear.
import cores
import tasks
import ./capacity
import ./clearing { Loss, Time }
import ./flow
import ./geometry { Spot }
import ./grid { Cell, Grid }
import ./helper_thread
import ./layout { Layout }
import ./pinches { Pinch }
import ./routes { Lane }
import ./safety { Known, SafeLayout }
import ./things { Name }

// A way out, at its narrowest. Its width is that of its pinches together.
pub data Passage { width: Int, pinches: List<Pinch> }

// How long the field takes to clear, with all its gates and after the worst loss. Each bottleneck
// is the way out of that time's slowest group, which is 0 m wide for those who are stranded.
pub data Clearance {
  time: Time,
  bottleneck: Passage,
  worst_loss: Loss,
  bottleneck_after_loss: Passage,
}

pub spec fn is_enough_time(layout: Layout, clearance: Clearance) -> Bool {
  capacity.can_clear(layout, none, clearance.time.seconds)
    and clearing.is_the_worst(layout, clearance.worst_loss)
}

pub type Survey {
  pub readonly plan: SafeLayout,
  // from each crowd area to all gates, and from all of them to each gate
  pub readonly passages: Map<Name, Passage>,
  // from all crowd areas together to all gates, while there are two or more of those areas
  pub readonly width_for_all: Int? = none,
  // from each crowd area's worst spot to the gate that's nearest to it
  pub readonly walks: Map<Name, Int>,
  pub readonly lanes: Map<Name, Lane>,
  // the crowd areas whose flow targets are met, with everyone leaving at once
  pub readonly flows_met: List<Name>,
  pub readonly clearance: Clearance? = none,  // while any area has a head count
}
  claim capacity.can_leave_together(@plan.layout, @flows_met)
  claim every name, passage in @passages {
    capacity.has_room_for(@plan.layout, name, passage.width)
  }

  claim if @width_for_all is some(width) { capacity.has_room_for(@plan.layout, none, width) }
  claim if @clearance is some(times) { is_enough_time(@plan.layout, times) }

pub fn of(plan: SafeLayout) -> Survey {
  claim identical(result.plan, plan)

  layout = plan.layout
  lanes = lanes_of(layout)
  ground = Grid.for_walking(layout)
  crowds = layout.all_of(:crowd).map(((name, crowd)) => (name, ground.cells_in(crowd.rect)))
  gates = layout.all_of(:gate).map(((name, gate)) => (name, ground.cells_in(gate.rect)))
  if crowds.is_empty() {
    return Survey { plan, passages: Map(), walks: Map(), lanes, flows_met: [] }
  }

  all_crowds = crowds.flat_map(((_, cells)) => cells)
  all_gates = ground.cells_of(layout, :gate)
  distances = ground.distances_from(all_gates)
  var walks = Map<Name, Int>()
  for (name, cells) in crowds {
    walks[name] = cells.map(cell => Int(distances[cell])).max() else panic("a rectangle has a cell")
  }

  (clearance, width_for_all, passages) = tasks.all(
    () => time_all(layout),
    () => measure_together(layout, ground, all_gates, all_crowds),
    () => measure_all(layout, ground, crowds + gates, all_gates, all_crowds),
  )

  flows_met = judge_together(layout)
  Survey { plan, passages, width_for_all, walks, lanes, flows_met, clearance }
}

// Gives just what `of` does. But a target, a lane width or a limit alters no width, walk or time,
// and those can take many seconds to measure.
pub fn Survey.next(self, plan: SafeLayout) -> Survey {
  claim identical(result.plan, plan)

  layout = plan.layout
  if not capacity.is_like(@layout(), layout) { return of(plan) }

  prove every name, passage in @passages { capacity.has_room_for(layout, name, passage.width) } by {
    capacity.widths_carry_over(@plan.layout, layout, name, passage.width)
  }

  if @clearance is some(clearance) {
    proof clearance_carries_over(@plan.layout, layout, clearance)
  }

  Survey { ..self, plan, lanes: lanes_of(layout), flows_met: judge_together(layout) }
}

// What this survey can say of that layout's worst loss.
pub fn Survey.knowledge_of(self, layout: Layout) -> Known {
  claim if result is :worst_loss(loss) { clearing.is_the_worst(layout, loss) }

  clearance = @clearance else return :nothing
  if not capacity.is_like(@layout(), layout) { return :nothing }
  proof clearance_carries_over(@plan.layout, layout, clearance)
  :worst_loss(clearance.worst_loss)
}

proof fn clearance_carries_over(a: Layout, b: Layout, clearance: Clearance) {
  require capacity.are_alike(a, b), is_enough_time(a, clearance)
  claim is_enough_time(b, clearance)

  capacity.times_carry_over(a, b, none, clearance.time.seconds)
  if clearance.worst_loss is :delays(_, time) {
    prove every gate, thing in b.things {
      if thing.kind is :gate { capacity.can_clear(b, gate, time.seconds) }
    } by {
      if thing.kind is :gate { capacity.times_carry_over(a, b, gate, time.seconds) }
    }
  }
}

fn lanes_of(layout: Layout) -> Map<Name, Lane> {
  routes.find_lanes(layout) catch _ { panic("a safe layout has its lanes") }
}

fn time_all(layout: Layout) -> Clearance? {
  claim if result is some(clearance) { is_enough_time(layout, clearance) }

  if not clearing.has_head_counts(layout) { return none }
  ((time, bottleneck), (worst_loss, bottleneck_after_loss)) = tasks.all(
    () => helper_thread.run(() => {
      found = clearing.time_to_clear(layout)
      (found, bottleneck_of(layout, found))
    }),
    () => helper_thread.run(() => {
      loss = clearing.worst_loss(layout)
      (loss, bottleneck_after(layout, loss))
    }),
  )

  Clearance { time, bottleneck, worst_loss, bottleneck_after_loss }
}

fn bottleneck_after(layout: Layout, loss: Loss) -> Passage {
  match loss {
    :strands(_) => Passage { width: 0, pinches: [] }
    :delays(gate, time) => bottleneck_of(layout.with_gate_shut(gate), time)
  }
}

fn bottleneck_of(layout: Layout, time: Time) -> Passage {
  ground = Grid.for_walking(layout)
  gates = ground.cells_of(layout, :gate)
  crowds = time.crowds.flat_map(name => ground.cells_in(layout.things[name].rect))
  cut = flow.narrowest(ground, gates, crowds).cells
  Passage { width: cut.size, pinches: pinches.openings(layout, ground, cut, gates, crowds) }
}

// Returns the crowd areas that are sure of their flow targets when everyone leaves at once.
fn judge_together(layout: Layout) -> List<Name> {
  claim capacity.can_leave_together(layout, result)

  ground = Grid.for_walking(layout)
  gates = ground.cells_of(layout, :gate)
  var names = List<Name>(), areas = List<flow.Area>()
  for (name, crowd) in layout.all_of(:crowd) {
    target = crowd.min_flow else continue
    names.push(name)

    // Every file has to cross its area's rim, so it may as well begin there.
    areas.push(flow.Area {
      cells: ground.rim_of(crowd.rect),
      need: target.ceil_div(layout.flow_rate),
    })
  }

  if names.is_empty() { return [] }

  helper_thread.run(() => {
    departure = flow.leave_together(ground, areas, gates)
    var met = List<Name>()
    for i, name in names {
      if departure.is_assured[i] { met.push(name) }
    }

    if not capacity.confirms_together(layout, met, departure.files) {
      panic("the search found more room than there is")
    }

    met
  })
}

// The width of everyone's way out. Returns none if there's only one crowd area.
fn measure_together(layout: Layout, ground: Grid, gates: [Cell], crowds: [Cell]) -> Int? {
  claim if result is some(width) { capacity.has_room_for(layout, none, width) }

  if layout.all_of(:crowd).size < 2 { return none }
  helper_thread.run(() => {
    section = flow.narrowest(ground, gates, crowds)
    if not capacity.confirms(layout, none, section.cells.size, section.files) {
      panic("the search found more room than there is")
    }

    section.cells.size
  })
}

// This is most of the work. It runs on helper threads, so the server keeps answering.
fn measure_all(
  layout: Layout,
  ground: Grid,
  ends: [(Name, List<Cell>)],
  gates: [Cell],
  crowds: [Cell],
) -> Map<Name, Passage> {
  claim every name, passage in result { capacity.has_room_for(layout, name, passage.width) }

  measured = cores.map(ends, ((name, cells)) => {
    passage = if layout.things[name].kind is :gate {
      measure(layout, ground, name, cells, crowds)
    } else {
      measure(layout, ground, name, gates, cells)
    }

    (name, passage)
  })

  prove every pair in measured { capacity.has_room_for(layout, pair.0, pair.1.width) }
  Map.of_pairs(measured)
}

fn measure(layout: Layout, ground: Grid, name: Name, gates: [Cell], crowds: [Cell]) -> Passage {
  claim capacity.has_room_for(layout, name, result.width)

  section = flow.narrowest(ground, gates, crowds)
  found = pinches.openings(layout, ground, section.cells, gates, crowds)
  width = found.sum(pinch => pinch.spots.size)
  if not capacity.confirms(layout, name, width, section.files) {
    panic("the search found more room than there is")
  }

  Passage { width, pinches: found }
}

pub fn Survey.layout(self) -> read Layout { @plan.layout }

pub fn Survey.people_per_minute(self, passage: Passage) -> Int {
  passage.width * @layout().flow_rate
}

// Wherever a line is drawn across a way out, the flow is no more than that line lets through.
pub proof fn no_flow_is_overstated(survey: Survey, name: Name, spots: [Spot]) {
  require survey.passages.has(name), capacity.is_cross_section(survey.plan.layout, name, spots)
  claim survey.people_per_minute(survey.passages[name]) <= spots.size * survey.plan.layout.flow_rate

  capacity.no_cross_section_is_narrower(
    survey.plan.layout,
    name,
    survey.passages[name].width,
    spots,
  )
}

// Wherever a line is drawn, the people behind it need no longer than the `clear` time. With any one
// gate lost, they need no longer than the `clear-without` time.
pub proof fn no_time_is_understated(
  survey: Survey,
  lost: Name?,
  seconds: Int,
  crowds: [Name],
  spots: [Spot],
) {
  require survey.clearance is some(clearance)
    and is_shown(survey.plan.layout, clearance, lost, seconds)
  require crowds.all_distinct(crowd => crowd),
    capacity.are_behind(survey.plan.layout, lost, crowds, spots)
  claim 60 * capacity.people_in(survey.plan.layout, crowds)
    <= seconds * survey.plan.layout.flow_rate * spots.size

  capacity.no_cross_section_needs_longer(survey.plan.layout, lost, seconds, crowds, spots)
}

spec fn is_shown(layout: Layout, clearance: Clearance, lost: Name?, seconds: Int) -> Bool {
  gate = lost else return seconds == clearance.time.seconds
  layout.things.get(gate) is some(thing)
    and thing.kind is :gate
    and clearance.worst_loss is :delays(_, time)
    and seconds == time.seconds
}
