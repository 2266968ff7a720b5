// Searches for the routes that a layout has to keep open. A route is a chain of rectangles, called
// legs. safety.stet checks what's found here, so a slip can't let an unsafe layout in.
import ./geometry { Rect }
import ./grid { Cell, Grid, unreached }
import ./layout { Layout }
import ./refusal { Refusal }
import ./things { Name }

pub data Routes { tour: List<Rect>, lanes: Map<Name, Lane> }

pub fn find_all(layout: Layout) -> Routes fails Refusal {
  Routes { tour: find_tour(layout), lanes: find_lanes(layout) }
}

// Returns one walk that passes through every crowd area and every gate. With no crowd, it's empty.
fn find_tour(layout: Layout) -> List<Rect> fails Refusal {
  crowds = layout.all_of(:crowd)
  gates = layout.all_of(:gate)
  (first_crowd, home) = crowds.first() else return []
  (first_gate, _) = gates.first() else fail Refusal.no_exit(first_crowd)

  ground = Grid.for_walking(layout)
  distances = ground.distances_from([ground.cell(home.rect.x, home.rect.y)])
  var tour = List<Rect>()
  for (name, thing) in gates + crowds {
    start = ground.cell(thing.rect.x, thing.rect.y)
    if distances[start] == unreached {
      fail if thing.kind is :gate {
        Refusal.cuts_off(name, first_crowd)
      } else {
        Refusal.cuts_off(first_gate, name)
      }
    }

    way_home = legs_between(ground, ground.turns_from(start, distances), 1)
    tour.append(way_home.reversed() + way_home)
  }

  tour
}

// `length` is how far a vehicle drives along the legs, which go from the post to a gate.
pub data Lane { length: Int, legs: List<Rect> }

// Returns a shortest lane for each first aid post.
pub fn find_lanes(layout: Layout) -> Map<Name, Lane> fails Refusal {
  var lanes = Map<Name, Lane>()
  posts = layout.all_of(:aid)
  if posts.is_empty() { return lanes }

  road = Grid.for_driving(layout)
  distances = road.distances_from(layout.all_of(:gate).flat_map(((_, gate)) => {
    stops_near(layout, road, gate.rect, (columns, rows) => {
      min(columns, rows) == 1 and max(columns, rows) == layout.lane_width
    })
  }))

  for (name, post) in posts {
    stops = stops_near(layout, road, post.rect, (columns, rows) => columns > 0 or rows > 0)
    start = stops.filter(stop => distances[stop] != unreached).min_by(stop => distances[stop])
      else fail Refusal.blocks_lane(name)
    legs = legs_between(road, road.turns_from(start, distances), layout.lane_width)
    lanes[name] = Lane { length: distances[start], legs }
  }

  lanes
}

// The places on or next to `rect` where a vehicle can stop. `is_wanted` is given the number of
// columns and of rows that the vehicle would share with it.
fn stops_near(
  layout: Layout,
  road: Grid,
  rect: Rect,
  is_wanted: fn(Int, Int) -> Bool,
) -> List<Cell> {
  side = layout.lane_width
  var stops = List<Cell>()
  for y in max(rect.y - side, 0)..min(rect.bottom() + 1, layout.field.height) {
    for x in max(rect.x - side, 0)..min(rect.right() + 1, layout.field.width) {
      vehicle = Rect { x, y, width: side, height: side }
      cell = road.cell(x, y)
      if road.is_open[cell] and is_wanted(vehicle.shared_width(rect), vehicle.shared_height(rect)) {
        stops.push(cell)
      }
    }
  }

  stops
}

// The ground that a square of side `width` sweeps, as its north-west corner goes from turn to turn.
fn legs_between(ground: Grid, turns: [Cell], width: Int) -> List<Rect> {
  List.filled_by(max(turns.size - 1, 1), i => {
    (x, y) = ground.position(turns[i])
    (next_x, next_y) = ground.position(turns[min(i + 1, turns.size - 1)])
    Rect {
      x: min(x, next_x),
      y: min(y, next_y),
      width: (next_x - x).abs() + width,
      height: (next_y - y).abs() + width,
    }
  })
}
