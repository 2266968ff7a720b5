import graph
import ./capacity
import ./samples { cluttered, layout_of }

fn width_of(lines: [Str]) -> Int {
  plan = layout_of(lines)
  ground = Grid.for_walking(plan)
  narrowest(ground, ground.cells_of(plan, :gate), ground.cells_of(plan, :crowd)).cells.size
}

test "the width is that of the gate, of the gaps together, or of the crowd's own rim" {
  (gate, crowd) = ("place gate g 0 10 1 20", "place crowd c 60 20 10 10")
  expect width_of([gate, crowd]) == 20
  expect width_of([gate, crowd, "place fence f 30 2 1 55"]) == 2 + 3
  expect width_of([gate, crowd, "place fence f 30 0 1 60"]) == 0
  expect width_of([gate, "place crowd c 60 20 3 3"]) == 8
  expect width_of([crowd]) == 0
}

test "a diagonal gap counts as its longer side, which is never more than its true width" {
  corners = ["place fence f 30 0 1 20", "place fence h 34 24 1 36"]
  expect width_of(["place gate g 0 10 1 20", "place crowd c 60 20 10 10", corners[0], corners[1]])
    == 4
}

// The library's maximum flow. Each cell is two nodes, with room for one between them.
fn plain_width(ground: Grid, is_open: [Bool], sources: [Cell], sinks: [Cell]) -> Int {
  (start, finish) = (2 * is_open.size, 2 * is_open.size + 1)
  var edges = sources.map(cell => (start, 2 * cell)) + sinks.map(cell => (2 * cell + 1, finish))
  for cell, can_enter in is_open {
    if not can_enter { continue }
    edges.push((2 * cell, 2 * cell + 1))
    for next in ground.neighbors(cell) { edges.push((2 * cell + 1, 2 * next)) }
  }

  network = graph.Network.from_edges(finish + 1, edges) else panic("an edge has no node")
  network.max_flow(start, finish, List.filled(edges.size, u32(1))).total
}

test "the cross-section is as wide as the library's maximum flow, and nobody gets around it" (
  seed: u32,
) {
  plan = cluttered(seed)
  ground = Grid.for_walking(plan)
  (gates, crowds) = (ground.cells_of(plan, :gate), ground.cells_of(plan, :crowd))
  cut = narrowest(ground, gates, crowds).cells
  expect cut.size == plain_width(ground, ground.is_open, gates, crowds)

  var is_open = copy ground.is_open
  for cell in cut { is_open[cell] = false }
  expect plain_width(ground, is_open, gates, crowds) == 0
}

// A survey panics if the check turns them down.
test "the files always pass the check, for each gate and each crowd area" (seed: u32) {
  plan = cluttered(seed)
  ground = Grid.for_walking(plan)
  for (name, thing) in plan.all_of(:gate) + plan.all_of(:crowd) {
    section = if thing.kind is :gate {
      narrowest(ground, ground.cells_in(thing.rect), ground.cells_of(plan, :crowd))
    } else {
      narrowest(ground, ground.cells_of(plan, :gate), ground.cells_in(thing.rect))
    }

    expect capacity.confirms(plan, name, section.cells.size, section.files)
  }
}
