// Measures how wide the ways out are. Every width is checked by capacity.stet before it's returned.
import cores
import ./capacity
import ./flow
import ./grid { Cell, Grid }
import ./helper_thread
import ./layout { Layout }
import ./pinches { Pinch }
import ./things { Name }

// A way out, at its narrowest.
pub data Passage { width: Int, pinches: List<Pinch> }
  where width == pinches.sum(pinch => pinch.spots.size)

// `cut` is a narrowest cross-section between those gates' cells and those crowds' cells.
pub fn Passage.at(
  layout: Layout,
  ground: Grid,
  cut: [Cell],
  gates: [Cell],
  crowds: [Cell],
) -> Passage {
  Passage { width: cut.size, pinches: pinches.openings(layout, ground, cut, gates, crowds) }
}

// From each crowd area to all the gates, and then from all the areas to each gate, in order of
// name. It runs on helper threads, so the server keeps answering.
pub fn of_each(layout: Layout, ground: Grid) -> Map<Name, Passage> {
  claim every name, passage in result { capacity.has_room_for(layout, name, passage.width) }

  (gates, crowds) = (ground.cells_of(layout, :gate), ground.cells_of(layout, :crowd))
  measured = cores.map(layout.all_of(:crowd) + layout.all_of(:gate), ((name, thing)) => {
    cells = ground.cells_in(thing.rect)
    passage = if thing.kind is :gate {
      measure(layout, ground, name, cells, crowds)
    } else {
      measure(layout, ground, name, gates, cells)
    }

    (name, passage)
  })

  Map.of_pairs(measured)
}

// From all the crowd areas together to all the gates. Returns none if there's only one area.
pub fn for_all(layout: Layout, ground: Grid) -> Int? {
  claim if result is some(width) { capacity.has_room_for(layout, none, width) }

  if layout.all_of(:crowd).size < 2 { return none }
  helper_thread.run(() => {
    (gates, crowds) = (ground.cells_of(layout, :gate), ground.cells_of(layout, :crowd))
    checked_cut(layout, ground, none, gates, crowds).size
  })
}

fn measure(layout: Layout, ground: Grid, name: Name, gates: [Cell], crowds: [Cell]) -> Passage {
  claim capacity.has_room_for(layout, name, result.width)

  Passage.at(layout, ground, checked_cut(layout, ground, name, gates, crowds), gates, crowds)
}

// The cells of this way out's narrowest cross-section. The one with no name is everyone's.
fn checked_cut(
  layout: Layout,
  ground: Grid,
  name: Name?,
  gates: [Cell],
  crowds: [Cell],
) -> List<Cell> {
  claim capacity.has_room_for(layout, name, result.size)

  section = flow.narrowest(ground, gates, crowds)
  if not capacity.confirms(layout, name, section.cells.size, section.files) {
    panic("the search found more room than there is")
  }

  section.cells
}
