// Turns the cells of a narrowest cross-section into places that an organizer can find.
import ./geometry { Rect, Spot }
import ./grid { Cell, Grid, unreached }
import ./layout { Layout }
import ./things { Name }

// One opening in a cross-section. It's as wide as it has spots, `rect` is the box around them, and
// `between` is the things that form it.
pub data Pinch { spots: List<Spot>, rect: Rect, between: List<Name> }

// Returns the openings from north to south, and then from west to east.
pub fn openings(
  layout: Layout,
  ground: Grid,
  cut: [Cell],
  gates: [Cell],
  crowds: [Cell],
) -> List<Pinch> {
  groups = touching_groups(cut.map(cell => ground.position(cell)))
  straight = groups.map(group => straightened(layout, ground, group))

  // In clutter, the straight gap beside an opening can belong to some other way.
  is_right =
    straight == groups or separates(ground, straight.flat_map(spots => spots), gates, crowds)
  pinches = (if is_right { straight } else { groups }).map(spots => {
    Pinch { spots, rect: bounds(spots), between: things_around(layout, spots) }
  })

  pinches.sorted_by(pinch => (pinch.rect.y, pinch.rect.x))
}

fn separates(ground: Grid, spots: [Spot], gates: [Cell], crowds: [Cell]) -> Bool {
  var rest = copy ground
  for (x, y) in spots { rest.close(x, y) }
  distances = rest.distances_from(gates.filter(cell => rest.is_open[cell]))
  crowds.all(cell => distances[cell] == unreached)
}

// Groups the spots that touch, if only at a corner.
fn touching_groups(spots: [Spot]) -> List<List<Spot>> {
  var left = Set.of(spots), groups = List<List<Spot>>()
  for first in spots {
    if not left.swap_remove(first) { continue }
    var group: List<Spot> = [first], done = 0
    while done < group.size {
      (x, y) = group[done]
      done += 1
      for near_y in y - 1..=y + 1 {
        for near_x in x - 1..=x + 1 {
          if left.swap_remove((near_x, near_y)) { group.push((near_x, near_y)) }
        }
      }
    }

    groups.push(group)
  }

  groups
}

fn bounds(spots: [Spot]) -> Rect {
  var (left, top) = spots[0]
  var (right, bottom) = spots[0]
  for (x, y) in spots {
    (left, top, right, bottom) = (min(left, x), min(top, y), max(right, x), max(bottom, y))
  }

  Rect { x: left, y: top, width: right - left + 1, height: bottom - top + 1 }
}

// A cross-section may bow out of a gap, since a diagonal line takes no more cells than a straight
// one. If there's a straight gap of the same width right by it, that's the place to show, unless
// the cross-section is in a gate.
fn straightened(layout: Layout, ground: Grid, spots: [Spot]) -> List<Spot> {
  box = bounds(spots)
  if layout.things.any((_, thing) => thing.kind is :gate and thing.rect.overlaps(box)) {
    return copy spots
  }

  var lines = List<List<Spot>>()
  if box.width == spots.size {
    for y in box.y - 1..=box.bottom() {
      lines.push(List.filled_by(box.width + 2, i => (box.x - 1 + i, y)))
    }
  }

  if box.height == spots.size {
    for x in box.x - 1..=box.right() {
      lines.push(List.filled_by(box.height + 2, i => (x, box.y - 1 + i)))
    }
  }

  gaps = lines.filter(line => is_gap(ground, line)).map(line => copy line[1..line.size - 1])
  gaps.first_where(gap => gap.has(spots[0])) else gaps.first() else copy spots
}

// Whether the line is closed at both ends, and open all the way between them.
fn is_gap(ground: Grid, line: [Spot]) -> Bool {
  is_open = line.map(((x, y)) => ground.is_open[ground.cell(x, y)])
  not is_open[0] and not is_open[line.size - 1] and is_open[1..line.size - 1].all(it => it)
}

// The obstacles that touch these spots, and the gates and crowd areas that the spots are in.
fn things_around(layout: Layout, spots: [Spot]) -> List<Name> {
  box = bounds(spots)
  var names = List<Name>()
  for name, thing in layout.things {
    reach = if thing.kind.stops_people { 1 } else { 0 }
    if not is_within(thing.rect, reach, box) { continue }
    if spots.any(((x, y)) => is_within(thing.rect, reach, Rect { x, y, width: 1, height: 1 })) {
      names.push(name)
    }
  }

  names.sorted()
}

fn is_within(rect: Rect, reach: Int, other: Rect) -> Bool {
  rect.shared_width(other) > -reach and rect.shared_height(other) > -reach
}
