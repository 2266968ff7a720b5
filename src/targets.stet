// Judges the flow targets with everyone leaving at once. capacity.stet checks those that are met.
import ./capacity
import ./flow
import ./grid { Grid }
import ./helper_thread
import ./layout { Layout }
import ./things { Name }

// Returns the crowd areas that are sure of their flow targets.
pub fn flows_met(layout: Layout) -> List<Name> {
  claim capacity.can_leave_together(layout, result)

  ground = Grid.for_walking(layout)
  gates = ground.cells_of(layout, :gate)
  var names = List<Name>(), areas = List<flow.AreaNeed>()
  for (name, crowd) in layout.all_of(:crowd) {
    target = crowd.min_flow else continue
    names.push(name)

    // Every file has to cross its area's rim, so it may as well begin there.
    areas.push(flow.AreaNeed {
      cells: ground.rim_of(crowd.rect),
      need: target.ceil_div(layout.flow_rate),
    })
  }

  if names.is_empty() { return [] }

  helper_thread.run(() => {
    departure = flow.leave_together(ground, areas, gates)
    var met = List<Name>()
    for i, name in names {
      if departure.is_assured[i] { met.push(name) }
    }

    if not capacity.confirms_together(layout, met, departure.files) {
      panic("the search found more room than there is")
    }

    met
  })
}
