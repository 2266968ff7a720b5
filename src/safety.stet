// What makes a layout safe, and the check that every layout has to pass before it's saved.
import server/store
import ./geometry { Rect }
import ./layout { Change, Layout }
import ./refusal { Refusal }
import ./routes
import ./things { Name }

pub type SafeLayout { pub readonly layout: Layout }
  claim every method { identical(@layout, old @layout) or is_safe(@layout) }

pub SafeLayout is store.Row

pub fn SafeLayout.new() -> SafeLayout {
  claim is_safe(result.layout)

  SafeLayout { layout: Layout() }
}

// Returns the new revision.
pub fn SafeLayout.apply(edit self, change: Change, organizer: Name) -> Int fails Refusal {
  claim if succeeds { is_safe(@layout) }
  claim if fails { identical(@layout, old @layout) }

  var draft = copy @layout
  draft.apply(change, organizer)
  check_layout(draft)
  @layout = draft
  @layout.revision
}

// ## The rules
// These are written from the spec, cell by cell, and share no code with the checks below.

spec fn is_on_field(layout: Layout, x: Int, y: Int) -> Bool {
  0 <= x < layout.field.width and 0 <= y < layout.field.height
}

spec fn is_walkable(layout: Layout, x: Int, y: Int) -> Bool {
  is_on_field(layout, x, y) and every _, thing in layout.things {
    if thing.rect.covers(x, y) { thing.kind is :gate | :crowd }
  }
}

// How many columns two rectangles have in common, and how many rows. A gap counts as negative.
spec fn common_columns(a: Rect, b: Rect) -> Int {
  min(a.x + a.width, b.x + b.width) - max(a.x, b.x)
}

spec fn common_rows(a: Rect, b: Rect) -> Int { min(a.y + a.height, b.y + b.height) - max(a.y, b.y) }

spec fn share_square(a: Rect, b: Rect, side: Int) -> Bool {
  common_columns(a, b) >= side and common_rows(a, b) >= side
}

// A square of this side fits in each leg, and can slide from each into the next.
spec fn is_unbroken(legs: [Rect], side: Int) -> Bool {
  (every leg in legs { leg.width >= side and leg.height >= side })
    and every i in 1..legs.size { share_square(legs[i - 1], legs[i], side) }
}

// One unbroken walk passes through every crowd area and every gate.
spec fn is_tour(layout: Layout, legs: [Rect]) -> Bool {
  is_unbroken(legs, 1)
    and (every leg in legs {
      every x: Int, y: Int {
        if leg.covers(x, y) { is_walkable(layout, x, y) }
      }
    })
    and every _, thing in layout.things {
      if thing.kind is :gate | :crowd {
        any leg in legs { share_square(leg, thing.rect, 1) }
      }
    }
}

spec fn has_open_exits(layout: Layout) -> Bool {
  if any _, thing in layout.things { thing.kind is :crowd } {
    (any _, thing in layout.things { thing.kind is :gate })
      and any legs: [Rect] { is_tour(layout, legs) }
  }
}

spec fn is_safe(layout: Layout) -> Bool { has_open_exits(layout) }

// ## The checks

// Fails if the layout cuts off an exit.
fn check_layout(layout: Layout) fails Refusal {
  claim if succeeds { is_safe(layout) }

  check_exits(layout)
}

fn check_exits(layout: Layout) fails Refusal {
  claim if succeeds { has_open_exits(layout) }

  if not layout.things.any((_, thing) => thing.kind is :crowd) { return }
  tour = routes.find_tour(layout)
  if not layout.things.any((_, thing) => thing.kind is :gate) or not passes_as_tour(layout, tour) {
    panic("the search found a walk that isn't open")
  }
}

fn passes_as_tour(layout: Layout, legs: [Rect]) -> Bool {
  claim if result { is_tour(layout, legs) }

  legs_join(legs, 1)
    and legs.all(leg => is_clear_for_people(layout, leg))
    and layout.things.all((_, thing) => {
      thing.kind is not (:gate | :crowd) or legs.any(leg => leg.overlaps(thing.rect))
    })
}

fn is_clear_for_people(layout: Layout, leg: Rect) -> Bool {
  claim if result {
    every x: Int, y: Int {
      if leg.covers(x, y) { is_walkable(layout, x, y) }
    }
  }

  layout.field.holds(leg)
    and not layout.things.any((_, thing) => thing.rect.overlaps(leg) and thing.kind.stops_people)
}

fn legs_join(legs: [Rect], side: Int) -> Bool {
  claim result == is_unbroken(legs, side)

  for i, leg in legs {
    invariant is_unbroken(legs[..i], side)

    previous = legs[max(i - 1, 0)]
    if leg.width < side or leg.height < side { return false }
    if leg.shared_width(previous) < side or leg.shared_height(previous) < side { return false }
  }

  true
}
