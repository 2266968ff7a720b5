import graph
import ./flow
import ./samples { cluttered }

test "every way out goes through the places that are shown" {
  for seed in 0..1000 {
    plan = cluttered(u32(seed))
    ground = Grid.for_walking(plan)
    (gates, crowds) = (ground.cells_of(plan, :gate), ground.cells_of(plan, :crowd))
    cut = flow.narrowest(ground, gates, crowds).cells
    shown = Set.of(openings(plan, ground, cut, gates, crowds).flat_map(pinch => pinch.spots))
    expect (seed, shown.size) == (seed, cut.size)

    is_passable = List.filled_by(
      ground.is_open.size,
      cell => ground.is_open[cell] and not shown.has(ground.position(cell)),
    )
    reached = graph.reachable(
      gates.filter(cell => is_passable[cell]),
      cell => ground.neighbors(cell).filter(next => is_passable[next]),
    )
    expect (seed, crowds.any(cell => reached.has(cell))) == (seed, false)
  }
}
