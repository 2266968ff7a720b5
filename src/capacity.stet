// Checks that a way out is as wide as it's said to be. flow.stet finds files of people who can walk
// it side by side, and this goes over them cell by cell, sharing no code with that search.
//
// A crowd area's way out leads to any gate, and a gate's comes from any crowd area. The way out
// that has no name is everyone's, from any crowd area to any gate.
part evacuation, sameness

import ./geometry { Spot, max_side }
import ./layout { Layout }
import ./safety { is_walkable }
import ./things { Kind, Name }

// The spot is in the named thing if that's of this kind, and otherwise in any thing of this kind.
spec fn is_end(layout: Layout, name: Name?, kind: Kind, spot: Spot) -> Bool {
  if name is some(key) {
    named = layout.things.get(key) else return false
    if named.kind == kind { return named.rect.covers(spot.0, spot.1) }
  }

  any _, thing in layout.things { thing.kind == kind and thing.rect.covers(spot.0, spot.1) }
}

spec fn is_step(from: Spot, to: Spot) -> Bool {
  (to.0 == from.0 and (to.1 == from.1 - 1 or to.1 == from.1 + 1))
    or (to.1 == from.1 and (to.0 == from.0 - 1 or to.0 == from.0 + 1))
}

spec fn is_walk_out(layout: Layout, name: Name?, walk: [Spot]) -> Bool {
  walk.size > 0
    and is_end(layout, name, :crowd, walk[0])
    and is_end(layout, name, :gate, walk[walk.size - 1])
    and (every spot in walk { is_walkable(layout, spot.0, spot.1) })
    and every i in 1..walk.size { is_step(walk[i - 1], walk[i]) }
}

spec fn are_side_by_side(layout: Layout, name: Name?, files: [List<Spot>]) -> Bool {
  (every file in files { is_walk_out(layout, name, file) })
    and every i in 0..files.size, j in 0..i {
      every spot in files[i] { not files[j].has(spot) }
    }
}

// This many people can walk out at once, and no two of them need the same cell.
pub spec fn has_room_for(layout: Layout, name: Name?, width: Int) -> Bool {
  opaque

  any files: [List<Spot>] {
    files.size == width and are_side_by_side(layout, name, files)
  }
}

// All these crowd areas can get out at their target rates at the same time.
pub spec fn can_leave_together(layout: Layout, crowds: [Name]) -> Bool {
  opaque

  any files: [List<Spot>] {
    are_side_by_side(layout, none, files)
      and every name in crowds { carry_the_target(layout, name, files) }
  }
}

// The files that begin in this crowd area carry as many people a minute as its flow target.
spec fn carry_the_target(layout: Layout, name: Name, files: [List<Spot>]) -> Bool {
  crowd = layout.things.get(name) else return false
  target = crowd.min_flow else return false
  own = files.count(file => file.size > 0 and crowd.rect.covers(file[0].0, file[0].1))
  own * layout.flow_rate >= target
}

// Everyone who walks out has to go through one of these spots.
pub spec fn is_cross_section(layout: Layout, name: Name, spots: [Spot]) -> Bool {
  every walk: [Spot] {
    if is_walk_out(layout, name, walk) {
      any spot in walk { spots.has(spot) }
    }
  }
}

pub proof fn no_cross_section_is_narrower(layout: Layout, name: Name, width: Int, spots: [Spot]) {
  require has_room_for(layout, name, width), is_cross_section(layout, name, spots)
  claim width <= spots.size

  prove every files: [List<Spot>] {
    if are_side_by_side(layout, name, files) { files.size <= spots.size }
  } by {
    if are_side_by_side(layout, name, files) {
      // Each file crosses at a spot of its own.
      prove every file in files {
        any spot in file { spots.has(spot) }
      }

      pigeonhole(files, file => crossing(file, spots), spots)
    }
  }
}

spec fn crossing(file: [Spot], spots: [Spot]) -> Spot {
  file.first_where(spot => spots.has(spot)) else (0, 0)
}

// ## The check

// Whether `files` shows that this way out is `width` wide, or wider.
pub fn confirms(layout: Layout, name: Name?, width: Int, files: [List<Spot>]) -> Bool {
  claim if result { has_room_for(layout, name, width) }

  files.size == width and pass_side_by_side(layout, name, files)
}

// Whether `files` shows that all these crowd areas can meet their flow targets at the same time.
pub fn confirms_together(layout: Layout, crowds: [Name], files: [List<Spot>]) -> Bool {
  claim if result { can_leave_together(layout, crowds) }

  pass_side_by_side(layout, none, files) and crowds.all(name => are_enough(layout, name, files))
}

fn are_enough(layout: Layout, name: Name, files: [List<Spot>]) -> Bool {
  claim result == carry_the_target(layout, name, files)

  crowd = layout.things.get(name) else return false
  own = files.count(file => not file.is_empty() and crowd.rect.has(file[0]))
  crowd.min_flow is some(target) and own * layout.flow_rate >= target
}

fn pass_side_by_side(layout: Layout, name: Name?, files: [List<Spot>]) -> Bool {
  claim if result { are_side_by_side(layout, name, files) }

  var is_free = walkable_cells(layout)
  for done, file in files {
    invariant are_side_by_side(layout, name, files[..done])
    invariant every x in 0..max_side, y in 0..layout.field.height {
      if is_free[y * max_side + x] {
        is_walkable(layout, x, y) and every earlier in files[..done] { not earlier.has((x, y)) }
      }
    }

    if not joins_the_ends(layout, name, file)
        or not take_cells(edit is_free, layout.field.height, file) {
      return false
    }
  }

  true
}

// Has a row of `max_side` cells for each of the field's rows.
fn walkable_cells(layout: Layout) -> List<Bool> {
  claim result.size == layout.field.height * max_side
  claim every x in 0..max_side, y in 0..layout.field.height {
    if result[y * max_side + x] { is_walkable(layout, x, y) }
  }

  var cells = List.filled(layout.field.height * max_side, true)
  close(edit cells, layout.field.width, 0, max_side, layout.field.height)
  for _, thing in layout.things {
    invariant every x in 0..max_side, y in 0..layout.field.height {
      if cells[y * max_side + x] {
        x < layout.field.width and every name, other in layout.things {
          _rest.has(name) or other.kind is :gate | :crowd or not other.rect.covers(x, y)
        }
      }
    }

    rect = thing.rect
    if thing.kind.stops_people {
      close(edit cells, rect.x, rect.y, rect.right(), rect.bottom())
    }
  }

  cells
}

fn close(edit cells: List<Bool>, left: Int, top: Int, right: Int, bottom: Int) {
  require 0 <= left <= right <= max_side,
    0 <= top <= bottom <= max_side,
    bottom * max_side <= cells.size
  claim cells.size == (old cells).size
  claim every i in 0..cells.size {
    if cells[i] { (old cells)[i] }
  }

  claim every x in left..right, y in top..bottom { not cells[y * max_side + x] }

  for row in top..bottom {
    cells[row * max_side + left..row * max_side + right].fill(false)
  }
}

// Returns false if one of the file's cells isn't free.
fn take_cells(edit is_free: List<Bool>, height: Int, file: [Spot]) -> Bool {
  require 0 <= height <= max_side, is_free.size == height * max_side
  claim is_free.size == (old is_free).size
  claim every i in 0..is_free.size {
    if is_free[i] { (old is_free)[i] }
  }

  claim if result {
    every spot in file {
      0 <= spot.0 < max_side
        and 0 <= spot.1 < height
        and (old is_free)[spot.1 * max_side + spot.0]
        and not is_free[spot.1 * max_side + spot.0]
    }
  }

  for (x, y) in file {
    if not (0 <= x < max_side and 0 <= y < height and is_free[y * max_side + x]) { return false }
    is_free[y * max_side + x] = false
  }

  true
}

fn joins_the_ends(layout: Layout, name: Name?, file: [Spot]) -> Bool {
  claim if result {
    file.size > 0
      and is_end(layout, name, :crowd, file[0])
      and is_end(layout, name, :gate, file[file.size - 1])
      and every i in 1..file.size { is_step(file[i - 1], file[i]) }
  }

  for i in 1..file.size {
    if (file[i].0 - file[i - 1].0).abs() + (file[i].1 - file[i - 1].1).abs() != 1 { return false }
  }

  not file.is_empty()
    and lies_in(layout, name, :crowd, file[0])
    and lies_in(layout, name, :gate, file[file.size - 1])
}

fn lies_in(layout: Layout, name: Name?, kind: Kind, spot: Spot) -> Bool {
  claim result == is_end(layout, name, kind, spot)

  if name is some(key) {
    named = layout.things.get(key) else return false
    if named.kind == kind { return named.rect.has(spot) }
  }

  layout.things.any((_, thing) => thing.kind == kind and thing.rect.has(spot))
}
