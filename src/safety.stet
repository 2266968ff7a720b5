// What makes a layout safe, and the check that every layout has to pass before it's saved.
part harms

import server/store
import ./capacity
import ./clearing { Loss }
import ./effects
import ./geometry { Coordinate, Field, Rect, Spot, max_side }
import ./layout { Change, Layout }
import ./refusal { Refusal }
import ./routes { Lane, Routes }
import ./survey { Survey }
import ./things { Name, Thing }

pub type SafeLayout { pub readonly layout: Layout }
  claim every method { identical(@layout, old @layout) or is_safe(@layout) }

pub SafeLayout is store.Row

pub fn SafeLayout.new() -> SafeLayout {
  claim is_safe(result.layout)

  SafeLayout { layout: Layout() }
}

// A layout that has passed the checks, so that they needn't be made again.
pub type Rehearsal { layout: Layout }
  claim is_safe(@layout)

// Judges a change without making it. It uses the times in `latest` if they still hold.
pub fn SafeLayout.rehearse(self, change: Change, organizer: Name, latest: Survey) -> Rehearsal
    fails Refusal {
  var draft = copy @layout
  draft.apply(change, organizer)
  check_layout(draft, latest.knowledge_of(draft))
  Rehearsal { layout: draft }
}

// Returns the new revision. A rehearsal counts only if it led to the very same layout.
pub fn SafeLayout.apply(
  edit self,
  change: Change,
  organizer: Name,
  rehearsal: Rehearsal? = none,
) -> Int fails Refusal {
  claim if succeeds { is_safe(@layout) }
  claim if succeeds {
    effects.did_just(change, organizer, old @layout, @layout) and result == @layout.revision
  }

  claim if fails { identical(@layout, old @layout) }

  var draft = copy @layout
  draft.apply(change, organizer)
  if rehearsal is some(checked) and checked.layout == draft {
    @layout = checked.layout
  } else {
    check_layout(draft)
    @layout = draft
  }

  @layout.revision
}

// ## The rules
// These are written from the spec, cell by cell, and share no code with the checks below.

spec fn is_on_field(layout: Layout, x: Int, y: Int) -> Bool {
  0 <= x < layout.field.width and 0 <= y < layout.field.height
}

pub spec fn is_walkable(layout: Layout, x: Int, y: Int) -> Bool {
  is_on_field(layout, x, y) and every _, thing in layout.things {
    if thing.rect.covers(x, y) { thing.kind is :gate | :crowd }
  }
}

spec fn is_drivable(layout: Layout, x: Int, y: Int) -> Bool {
  is_on_field(layout, x, y) and every _, thing in layout.things {
    if thing.rect.covers(x, y) { thing.kind is :gate }
  }
}

// How many columns two rectangles have in common, and how many rows. A gap counts as negative.
spec fn common_columns(a: Rect, b: Rect) -> Int {
  min(a.x + a.width, b.x + b.width) - max(a.x, b.x)
}

spec fn common_rows(a: Rect, b: Rect) -> Int { min(a.y + a.height, b.y + b.height) - max(a.y, b.y) }

spec fn share_square(a: Rect, b: Rect, side: Int) -> Bool {
  common_columns(a, b) >= side and common_rows(a, b) >= side
}

// A square of this side fits in each leg, and can slide from each into the next.
spec fn is_unbroken(legs: [Rect], side: Int) -> Bool {
  (every leg in legs { leg.width >= side and leg.height >= side })
    and every i in 1..legs.size { share_square(legs[i - 1], legs[i], side) }
}

// One unbroken walk passes through every crowd area and every gate.
spec fn is_tour(layout: Layout, legs: [Rect]) -> Bool {
  is_unbroken(legs, 1)
    and (every leg in legs {
      every x: Int, y: Int {
        if leg.covers(x, y) { is_walkable(layout, x, y) }
      }
    })
    and every _, thing in layout.things {
      if thing.kind is :gate | :crowd {
        any leg in legs { share_square(leg, thing.rect, 1) }
      }
    }
}

spec fn has_open_exits(layout: Layout) -> Bool {
  if any _, thing in layout.things { thing.kind is :crowd } {
    (any _, thing in layout.things { thing.kind is :gate })
      and any legs: [Rect] { is_tour(layout, legs) }
  }
}

// Touching at a corner isn't enough.
spec fn share_side(a: Rect, b: Rect) -> Bool {
  (common_columns(a, b) == 0 and common_rows(a, b) > 0)
    or (common_rows(a, b) == 0 and common_columns(a, b) > 0)
}

// The leg takes in this much of the gate's opening.
spec fn goes_through(leg: Rect, gate: Rect, width: Int) -> Bool {
  share_square(leg, gate, 1)
    and (common_columns(leg, gate) >= width or common_rows(leg, gate) >= width)
}

// An unbroken lane of the required width runs from the post's side out through a gate.
spec fn is_lane(layout: Layout, post: Rect, legs: [Rect]) -> Bool {
  legs.size > 0
    and is_unbroken(legs, layout.lane_width)
    and (every leg in legs {
      every x: Int, y: Int {
        if leg.covers(x, y) { is_drivable(layout, x, y) }
      }
    })
    and share_side(legs[0], post)
    and any _, thing in layout.things {
      thing.kind is :gate and goes_through(legs[legs.size - 1], thing.rect, layout.lane_width)
    }
}

spec fn has_open_lanes(layout: Layout) -> Bool {
  every _, thing in layout.things {
    if thing.kind is :aid {
      any legs: [Rect] { is_lane(layout, thing.rect, legs) }
    }
  }
}

spec fn is_uncrowded(layout: Layout) -> Bool {
  every _, thing in layout.things {
    if thing.people is some(people) { people <= 5 * thing.rect.width * thing.rect.height }
  }
}

spec fn keeps_the_limit(layout: Layout) -> Bool {
  limit = layout.clear_limit else return true
  (every _, thing in layout.things { thing.people is none })
    or capacity.can_clear_whichever_gate_is_lost(layout, limit)
}

pub spec fn is_safe_but_for_the_limit(layout: Layout) -> Bool {
  has_open_exits(layout) and has_open_lanes(layout) and is_uncrowded(layout)
}

pub spec fn is_safe(layout: Layout) -> Bool {
  is_safe_but_for_the_limit(layout) and keeps_the_limit(layout)
}

// ## The checks

// Whether its exits and lanes are open, whatever else may be wrong with it.
pub fn has_routes(layout: Layout) -> Bool {
  _ = routes.find_all(layout) catch _ { return false }
  true
}

// What has been measured of a layout before it's checked.
pub type Known = nothing | worst_loss(Loss)

// Fails if the layout cuts off an exit, blocks a lane, overcrowds an area or is too slow to clear,
// in that order.
pub fn check_layout(layout: Layout, known: Known = :nothing) fails Refusal {
  proved require if known is :worst_loss(loss) { clearing.is_the_worst(layout, loss) }
  claim if succeeds { is_safe(layout) }

  // Checking a winding route costs far more than finding it, and explaining one refusal tries many
  // layouts that fail.
  claim if fails { passes_as_tour never called and passes_as_lane never called }

  found = check_routes_and_crowding(layout)
  check_limit(layout, known)
  confirm_routes(layout, found)
}

// For a plan that's read from disk, which an earlier build may have timed differently.
pub fn check_all_but_the_limit(layout: Layout) fails Refusal {
  claim if succeeds { is_safe_but_for_the_limit(layout) }

  confirm_routes(layout, check_routes_and_crowding(layout))
}

// Returns the routes that the search found, which have yet to be confirmed.
fn check_routes_and_crowding(layout: Layout) -> Routes fails Refusal {
  found = routes.find_all(layout)
  check_crowding(layout)
  found
}

const max_people_per_cell = 5

fn check_crowding(layout: Layout) fails Refusal {
  claim succeeds == is_uncrowded(layout)

  for name, thing in layout.things {
    people = thing.people else continue
    if people > max_people_per_cell * thing.rect.width * thing.rect.height {
      fail Refusal.overcrowded(name)
    }
  }
}

// Every crowd area has to reach every gate.
pub fn check_limit(layout: Layout, known: Known) fails Refusal {
  proved require if known is :worst_loss(loss) { clearing.is_the_worst(layout, loss) }
  claim if succeeds { keeps_the_limit(layout) }

  limit = layout.clear_limit else return
  if not clearing.has_head_counts(layout) { return }
  verdict = match known {
    :nothing => clearing.judge_losses(layout, limit)
    :worst_loss(loss) => loss.judge(limit)
  }

  if verdict is :too_slow(loss) { fail Refusal.too_slow(loss) }
}

// Goes over the routes leg by leg, and panics if the search was wrong.
fn confirm_routes(layout: Layout, found: Routes) {
  confirm_tour(layout, found.tour)
  confirm_lanes(layout, found.lanes)
}

fn confirm_tour(layout: Layout, tour: [Rect]) {
  claim has_open_exits(layout)

  if not layout.things.any((_, thing) => thing.kind is :crowd) { return }
  if not layout.things.any((_, thing) => thing.kind is :gate) or not passes_as_tour(layout, tour) {
    panic("the search found a walk that isn't open")
  }
}

fn passes_as_tour(layout: Layout, legs: [Rect]) -> Bool {
  claim if result { is_tour(layout, legs) }

  legs_join(legs, 1)
    and legs.all(leg => is_clear_for_people(layout, leg))
    and layout.things.all((_, thing) => {
      thing.kind is not (:gate | :crowd) or legs.any(leg => leg.overlaps(thing.rect))
    })
}

fn is_clear_for_people(layout: Layout, leg: Rect) -> Bool {
  claim if result {
    every x: Int, y: Int {
      if leg.covers(x, y) { is_walkable(layout, x, y) }
    }
  }

  layout.field.holds(leg)
    and not layout.things.any((_, thing) => thing.rect.overlaps(leg) and thing.kind.stops_people)
}

fn confirm_lanes(layout: Layout, lanes: Map<Name, Lane>) {
  claim has_open_lanes(layout)

  for name, thing in layout.things {
    if thing.kind is :aid and not passes_as_lane(layout, thing.rect, lanes[name].legs) {
      panic("the search found a lane that isn't open")
    }
  }
}

fn passes_as_lane(layout: Layout, post: Rect, legs: [Rect]) -> Bool {
  claim if result { is_lane(layout, post, legs) }

  if legs.is_empty() { return false }
  (first, last) = (legs[0], legs[legs.size - 1])
  (columns, rows) = (first.shared_width(post), first.shared_height(post))
  begins_at_post = min(columns, rows) == 0 and max(columns, rows) > 0
  ends_at_gate = layout.things.any((_, thing) => {
    opening = max(last.shared_width(thing.rect), last.shared_height(thing.rect))
    thing.kind is :gate and last.overlaps(thing.rect) and opening >= layout.lane_width
  })

  begins_at_post
    and ends_at_gate
    and legs_join(legs, layout.lane_width)
    and legs.all(leg => is_clear_for_vehicles(layout, leg))
}

fn is_clear_for_vehicles(layout: Layout, leg: Rect) -> Bool {
  claim if result {
    every x: Int, y: Int {
      if leg.covers(x, y) { is_drivable(layout, x, y) }
    }
  }

  layout.field.holds(leg)
    and not layout.things.any((_, thing) => thing.rect.overlaps(leg) and thing.kind.stops_vehicles)
}

fn legs_join(legs: [Rect], side: Int) -> Bool {
  claim result == is_unbroken(legs, side)

  for i, leg in legs {
    previous = legs[max(i - 1, 0)]
    if leg.width < side or leg.height < side { return false }
    if leg.shared_width(previous) < side or leg.shared_height(previous) < side { return false }
  }

  true
}
