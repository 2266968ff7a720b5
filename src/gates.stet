// Measures a gate's opening, which doesn't depend on where the crowds are or on any gap further in.
import ./geometry { Rect }
import ./layout { Layout }
import ./safety { is_walkable }

// How many of the gate's cells share a side with a cell outside it that people can walk on.
pub spec fn opening(layout: Layout, gate: Rect) -> Int {
  range_list(0, gate.width * gate.height).count(cell => can_be_entered(layout, gate, cell))
}

// A gate's cells are numbered from its north or west end.
spec fn can_be_entered(layout: Layout, gate: Rect, cell: Int) -> Bool {
  (x, y) = (gate.x + cell % gate.width, gate.y + cell / gate.width)
  is_ground_outside(layout, gate, x - 1, y)
    or is_ground_outside(layout, gate, x + 1, y)
    or is_ground_outside(layout, gate, x, y - 1)
    or is_ground_outside(layout, gate, x, y + 1)
}

spec fn is_ground_outside(layout: Layout, gate: Rect, x: Int, y: Int) -> Bool {
  is_walkable(layout, x, y) and not gate.covers(x, y)
}

pub fn measure_opening(layout: Layout, gate: Rect) -> Int {
  claim result == opening(layout, gate)

  var metres = 0
  for cell in 0..gate.width * gate.height {
    if has_a_way_in(layout, gate, cell) { metres += 1 }
  }

  metres
}

fn has_a_way_in(layout: Layout, gate: Rect, cell: Int) -> Bool {
  claim result == can_be_entered(layout, gate, cell)

  (x, y) = (gate.x + cell % gate.width, gate.y + cell / gate.width)
  [(x - 1, y), (x + 1, y), (x, y - 1), (x, y + 1)].any(spot => {
    not gate.has(spot)
      and 0 <= spot.0 < layout.field.width
      and 0 <= spot.1 < layout.field.height
      and not layout.things.any((_, thing) => thing.rect.has(spot) and thing.kind.stops_people)
  })
}
