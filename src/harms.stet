// What must never happen, however many changes it took and whoever made them. Each harm is worded
// from the side of those who'd suffer it, and is proved from the rules that the code keeps.
part of safety

import ./timings

// ## Exits

// Any part of the field, whatever its shape.
type Region = Set<Spot>

// Nobody can step from an open place that's inside to one that's outside, or back.
spec fn is_sealed(inside: Region, is_open: fn(Int, Int) -> Bool) -> Bool {
  every x in 0..max_side, y in 0..max_side {
    if is_open(x, y) {
      (not is_open(x + 1, y) or inside.has((x + 1, y)) == inside.has((x, y)))
        and (not is_open(x, y + 1) or inside.has((x, y + 1)) == inside.has((x, y)))
    }
  }
}

// No enclosure of any shape, even one that uses the field's edge, has a part of a crowd area inside
// it and a part of a gate outside.
pub proof fn no_crowd_is_shut_in(
  layout: Layout,
  crowd: Thing,
  gate: Thing,
  inside: Region,
  x: Coordinate,
  y: Coordinate,
  gate_x: Coordinate,
  gate_y: Coordinate,
) {
  require is_safe_but_for_the_limit(layout)
  require is_placed(layout, crowd) and crowd.kind is :crowd and crowd.rect.covers(x, y)
  require is_placed(layout, gate) and gate.kind is :gate and gate.rect.covers(gate_x, gate_y)
  require is_sealed(inside, (a, b) => is_walkable(layout, a, b))
  claim inside.has((x, y)) == inside.has((gate_x, gate_y))

  prove every legs: [Rect] {
    if is_tour(layout, legs) { inside.has((x, y)) == inside.has((gate_x, gate_y)) }
  } by {
    if is_tour(layout, legs) {
      // Both are on the same side as the tour's start.
      is_with_the_tour(layout, legs, inside, crowd, x, y)
      is_with_the_tour(layout, legs, inside, gate, gate_x, gate_y)
    }
  }
}

spec fn is_placed(layout: Layout, thing: Thing) -> Bool {
  any _, other in layout.things { other == thing }
}

// ## Lanes
// A vehicle is a square as wide as the lane, and `x` and `y` are its north-west corner.

spec fn vehicle_fits(layout: Layout, x: Int, y: Int) -> Bool {
  every column in x..x + layout.lane_width, row in y..y + layout.lane_width {
    is_drivable(layout, column, row)
  }
}

// One step leads from one of the vehicle's cells into the post.
spec fn is_beside(post: Rect, side: Int, x: Int, y: Int) -> Bool {
  any column in x..x + side, row in y..y + side {
    post.covers(column - 1, row)
      or post.covers(column + 1, row)
      or post.covers(column, row - 1)
      or post.covers(column, row + 1)
  }
}

// One whole side of the vehicle is in the gate.
spec fn is_in_gate(gate: Rect, side: Int, x: Int, y: Int) -> Bool {
  (every column in x..x + side { gate.covers(column, y) })
    or (every column in x..x + side { gate.covers(column, y + side - 1) })
    or (every row in y..y + side { gate.covers(x, row) })
    or (every row in y..y + side { gate.covers(x + side - 1, row) })
}

// No first aid post is out of a vehicle's reach. Take any region that holds every place where one
// can stand in a gate, and that it can't drive out of. It also holds a place beside the post.
pub proof fn no_post_is_out_of_reach(layout: Layout, post: Thing, inside: Region) {
  require is_safe_but_for_the_limit(layout), is_placed(layout, post), post.kind is :aid
  require is_sealed(inside, (x, y) => vehicle_fits(layout, x, y))
  require holds_the_gates(layout, inside)
  claim reaches(layout, post.rect, inside)

  prove every legs: [Rect] {
    if is_lane(layout, post.rect, legs) { reaches(layout, post.rect, inside) }
  } by {
    if is_lane(layout, post.rect, legs) { lane_leads_in(layout, post.rect, legs, inside) }
  }
}

spec fn holds_the_gates(layout: Layout, inside: Region) -> Bool {
  every _, gate in layout.things {
    every x in 0..max_side, y in 0..max_side {
      if gate.kind is :gate
          and vehicle_fits(layout, x, y)
          and is_in_gate(gate.rect, layout.lane_width, x, y) {
        inside.has((x, y))
      }
    }
  }
}

spec fn reaches(layout: Layout, post: Rect, inside: Region) -> Bool {
  any x in 0..max_side, y in 0..max_side {
    inside.has((x, y)) and vehicle_fits(layout, x, y) and is_beside(post, layout.lane_width, x, y)
  }
}

// ## The figures that are shown

// Wherever a line is drawn across a way out, the flow is no more than that line lets through.
pub proof fn no_flow_is_overstated(survey: Survey, name: Name, spots: [Spot]) {
  require survey.passages.has(name), capacity.is_cross_section(survey.plan.layout, name, spots)
  claim survey.people_per_minute(survey.passages[name]) <= spots.size * survey.plan.layout.flow_rate

  capacity.no_cross_section_is_narrower(
    survey.plan.layout,
    name,
    survey.passages[name].width,
    spots,
  )
}

// Wherever a line is drawn, the people behind it need no longer than the `clear` time. With any one
// gate lost, they need no longer than the `clear-without` time.
pub proof fn no_time_is_understated(
  survey: Survey,
  lost: Name?,
  seconds: Int,
  crowds: [Name],
  spots: [Spot],
) {
  require survey.clearance is some(clearance)
    and is_shown(survey.plan.layout, clearance, lost, seconds)
  require crowds.all_distinct(crowd => crowd),
    capacity.are_behind(survey.plan.layout, lost, crowds, spots)
  claim 60 * capacity.people_in(survey.plan.layout, crowds)
    <= seconds * survey.plan.layout.flow_rate * spots.size

  capacity.no_cross_section_needs_longer(survey.plan.layout, lost, seconds, crowds, spots)
}

spec fn is_shown(layout: Layout, clearance: timings.Clearance, lost: Name?, seconds: Int) -> Bool {
  gate = lost else return seconds == clearance.time.seconds
  layout.things.get(gate) is some(thing)
    and thing.kind is :gate
    and clearance.worst_loss is :delays(_, time)
    and seconds == time.seconds
}

// ## The licence

// Whichever gate is lost, no line anywhere has more people behind it than it can pass within the
// limit. A line of no spots passes nobody, so there's always a way out that keeps off that gate.
pub proof fn nobody_is_held_past_the_limit(
  layout: Layout,
  limit: Int,
  gate: Name,
  crowds: [Name],
  spots: [Spot],
) {
  require is_safe(layout), layout.clear_limit is some(set) and set == limit
  require layout.things.has(gate) and layout.things[gate].kind is :gate
  require crowds.all_distinct(crowd => crowd), capacity.are_behind(layout, gate, crowds, spots)
  claim 60 * capacity.people_in(layout, crowds) <= limit * layout.flow_rate * spots.size

  if any _, thing in layout.things { thing.people is not none } {
    capacity.no_cross_section_needs_longer(layout, gate, limit, crowds, spots)
  }
}

// ## Blame

// Whatever the change, a thing takes its organizer's name and revision just when it gets a
// different place or size.
pub proof fn a_thing_bears_the_name_of_its_last_mover(
  before: Layout,
  after: Layout,
  change: Change,
  organizer: Name,
  name: Name,
) {
  require effects.did_just(change, organizer, before, after)
  claim if after.things.get(name) is some(now) {
    if before.things.get(name) is some(was) and was.rect == now.rect {
      now.placed == was.placed
    } else {
      now.placed.organizer == organizer and now.placed.revision == after.revision
    }
  }
}

// ## Resizing the field

// No resize adds, loses or reshapes a thing, or moves one that isn't a gate reaching the east or
// south edge. Nobody is named for a thing that stayed where it was.
pub proof fn a_resize_disturbs_nothing_else(
  before: Layout,
  after: Layout,
  field: Field,
  organizer: Name,
  name: Name,
) {
  require effects.did_just(:resize_field(field), organizer, before, after)
  claim after.things.has(name) == before.things.has(name)
  claim if before.things.get(name) is some(was) and after.things.get(name) is some(now) {
    now == Thing { ..was, rect: now.rect, placed: now.placed }
      and now.rect.width == was.rect.width
      and now.rect.height == was.rect.height
      and (now.rect.x == was.rect.x or (was.kind is :gate and was.rect.x == before.field.width - 1))
      and (now.rect.y == was.rect.y
        or (was.kind is :gate and was.rect.y == before.field.height - 1))
      and (now.rect != was.rect or now == was)
  }
}

// Renting more land never leaves a gate off the edge, or puts one on top of anything.
pub proof fn everything_fits_a_larger_field(layout: Layout, field: Field) {
  require field.width >= layout.field.width and field.height >= layout.field.height
  claim effects.is_possible(:resize_field(field), layout)
}

// ## Lemmas

// A square of this side, with this north-west corner, lies within the leg.
spec fn holds_square(leg: Rect, side: Int, x: Int, y: Int) -> Bool {
  leg.x <= x <= leg.x + leg.width - side and leg.y <= y <= leg.y + leg.height - side
}

spec fn is_open_leg(leg: Rect, side: Int, is_open: fn(Int, Int) -> Bool) -> Bool {
  leg.x + leg.width <= max_side
    and leg.y + leg.height <= max_side
    and every x in 0..max_side, y in 0..max_side {
      if holds_square(leg, side, x, y) { is_open(x, y) }
    }
}

proof fn leg_keeps_to_one_side(
  leg: Rect,
  side: Int,
  inside: Region,
  is_open: fn(Int, Int) -> Bool,
  x: Int,
  y: Int,
) {
  require side >= 1, is_sealed(inside, is_open), is_open_leg(leg, side, is_open)
  require holds_square(leg, side, x, y)
  claim inside.has((x, y)) == inside.has((leg.x, leg.y))
  decreases x + y

  if x > leg.x {
    leg_keeps_to_one_side(leg, side, inside, is_open, x - 1, y)
  } else if y > leg.y {
    leg_keeps_to_one_side(leg, side, inside, is_open, x, y - 1)
  }
}

proof fn route_keeps_to_one_side(
  legs: [Rect],
  side: Int,
  inside: Region,
  is_open: fn(Int, Int) -> Bool,
  at: Int,
  x: Int,
  y: Int,
) {
  require side >= 1, is_sealed(inside, is_open), is_unbroken(legs, side)
  require every leg in legs { is_open_leg(leg, side, is_open) }
  require 0 <= at < legs.size, holds_square(legs[at], side, x, y)
  claim inside.has((x, y)) == inside.has((legs[0].x, legs[0].y))
  decreases at

  // Within one leg, the square can slide anywhere.
  leg_keeps_to_one_side(legs[at], side, inside, is_open, x, y)
  if at > 0 {
    // The square can be here in both legs.
    (left, top) = (max(legs[at - 1].x, legs[at].x), max(legs[at - 1].y, legs[at].y))
    leg_keeps_to_one_side(legs[at], side, inside, is_open, left, top)
    route_keeps_to_one_side(legs, side, inside, is_open, at - 1, left, top)
  }
}

proof fn is_with_the_tour(
  layout: Layout,
  legs: [Rect],
  inside: Region,
  thing: Thing,
  x: Int,
  y: Int,
) {
  require is_tour(layout, legs), is_sealed(inside, (a, b) => is_walkable(layout, a, b))
  require is_placed(layout, thing), thing.kind is :gate | :crowd, thing.rect.covers(x, y)
  claim legs.size > 0 and inside.has((x, y)) == inside.has((legs[0].x, legs[0].y))

  rect = thing.rect
  prove every leg in legs { is_open_leg(leg, 1, (a, b) => is_walkable(layout, a, b)) } by {
    prove leg.covers(leg.x + leg.width - 1, leg.y + leg.height - 1)
  }

  prove is_open_leg(rect, 1, (a, b) => is_walkable(layout, a, b))
  if legs.find_where(leg => share_square(leg, rect, 1)) is some(at) {
    (left, top) = (max(legs[at].x, rect.x), max(legs[at].y, rect.y))
    route_keeps_to_one_side(legs, 1, inside, (a, b) => is_walkable(layout, a, b), at, left, top)
    leg_keeps_to_one_side(rect, 1, inside, (a, b) => is_walkable(layout, a, b), left, top)
  }
}

// The place within the leg where a square of this side is nearest to the rectangle's corner.
spec fn nearest_place(leg: Rect, side: Int, rect: Rect) -> (Int, Int) {
  (
    max(leg.x, min(rect.x, leg.x + leg.width - side)),
    max(leg.y, min(rect.y, leg.y + leg.height - side)),
  )
}

proof fn lane_leads_in(layout: Layout, post: Rect, legs: [Rect], inside: Region) {
  require is_lane(layout, post, legs), holds_the_gates(layout, inside)
  require is_sealed(inside, (x, y) => vehicle_fits(layout, x, y))
  claim reaches(layout, post, inside)

  side = layout.lane_width
  last = legs.size - 1
  prove every leg in legs { is_open_leg(leg, side, (a, b) => vehicle_fits(layout, a, b)) } by {
    prove leg.covers(leg.x + leg.width - 1, leg.y + leg.height - 1)
  }

  prove every _, gate in layout.things {
    if gate.kind is :gate and goes_through(legs[last], gate.rect, side) {
      inside.has((legs[0].x, legs[0].y))
    }
  } by {
    if gate.kind is :gate and goes_through(legs[last], gate.rect, side) {
      (x, y) = nearest_place(legs[last], side, gate.rect)
      prove is_in_gate(gate.rect, side, x, y)
      route_keeps_to_one_side(legs, side, inside, (a, b) => vehicle_fits(layout, a, b), last, x, y)
    }
  }

  (x, y) = nearest_place(legs[0], side, post)
  route_keeps_to_one_side(legs, side, inside, (a, b) => vehicle_fits(layout, a, b), 0, x, y)
  (column, row) = (max(x, min(post.x, x + side - 1)), max(y, min(post.y, y + side - 1)))
  prove post.covers(column - 1, row)
    or post.covers(column + 1, row)
    or post.covers(column, row - 1)
    or post.covers(column, row + 1)
}
