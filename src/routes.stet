// Searches for the routes that a layout has to keep open. A route is a chain of rectangles, called
// legs. safety.stet checks what's found here, so a slip can't let an unsafe layout in.
import ./geometry { Rect }
import ./grid { Cell, Grid, unreached }
import ./layout { Layout }
import ./refusal { Refusal }

// Returns one walk that passes through every crowd area and every gate. With no crowd, it's empty.
pub fn find_tour(layout: Layout) -> List<Rect> fails Refusal {
  crowds = layout.all_of(:crowd)
  gates = layout.all_of(:gate)
  (first_crowd, home) = crowds.first() else return []
  (first_gate, _) = gates.first() else fail Refusal.no_exit(first_crowd)

  ground = Grid.for_walking(layout)
  distances = ground.distances_from([ground.cell(home.rect.x, home.rect.y)])
  var tour = List<Rect>()
  for (name, thing) in gates + crowds {
    start = ground.cell(thing.rect.x, thing.rect.y)
    if distances[start] == unreached {
      fail if thing.kind is :gate {
        Refusal.cuts_off(name, first_crowd)
      } else {
        Refusal.cuts_off(first_gate, name)
      }
    }

    way_home = legs_between(ground, ground.turns_from(start, distances), 1)
    tour.append(way_home.reversed() + way_home)
  }

  tour
}

// The ground that a square of side `width` sweeps, as its north-west corner goes from turn to turn.
fn legs_between(ground: Grid, turns: [Cell], width: Int) -> List<Rect> {
  List.filled_by(max(turns.size - 1, 1), i => {
    (x, y) = ground.position(turns[i])
    (next_x, next_y) = ground.position(turns[min(i + 1, turns.size - 1)])
    Rect {
      x: min(x, next_x),
      y: min(y, next_y),
      width: (next_x - x).abs() + width,
      height: (next_y - y).abs() + width,
    }
  })
}
