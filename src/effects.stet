// What each change does to a layout, and when it's possible. Only claims use this. It's
// written from README.md, and shares no code with what makes the changes.
import ./geometry { Field, Rect }
import ./layout { Change, Layout }
import ./things { Kind, Name, Stamp, Thing }

// The change was made in full, under its organizer's name, and nothing else is different.
pub spec fn did_just(change: Change, organizer: Name, before: Layout, after: Layout) -> Bool {
  after.revision == before.revision + 1
    and after.changed_by == organizer
    and has_asked_settings(change, before, after)
    and has_asked_thing(change, organizer, before, after)
    and every name: Name {
      is_about(change, name) or after.things.get(name) == before.things.get(name)
    }
}

spec fn has_asked_settings(change: Change, before: Layout, after: Layout) -> Bool {
  after.field == (if change is :resize_field(field) { field } else { before.field })
    and after.lane_width
      == (if change is :set_lane_width(width) { width } else { before.lane_width })
    and after.flow_rate == (if change is :set_flow_rate(rate) { rate } else { before.flow_rate })
    and after.clear_limit
      == (if change is :set_clear_limit(limit) { limit } else { before.clear_limit })
}

spec fn is_about(change: Change, name: Name) -> Bool {
  match change {
    :put(:place(subject, _, _))
      | :put(:move(subject, _, _, _))
      | :drop(subject, _, _)
      | :remove(subject)
      | :set_min_flow(subject, _)
      | :set_max_walk(subject, _)
      | :set_people(subject, _) => subject == name
    :resize_field(_) => true  // `are_carried` says what becomes of each thing.
    :set_lane_width(_) | :set_flow_rate(_) | :set_clear_limit(_) => false
  }
}

spec fn has_asked_thing(change: Change, organizer: Name, before: Layout, after: Layout) -> Bool {
  match change {
    :put(:place(name, kind, rect)) => not before.things.has(name)
      and after.things.get(name) is some(now)
      and now == Thing { kind, rect, placed: now.placed, added: after.revision }
      and is_signed(now, organizer, after)
    :put(:move(name, x, y, extent)) => before.things.get(name) is some(was)
      and after.things.get(name) is some(now)
      and is_moved(
        was,
        now,
        x,
        y,
        extent?.width else was.rect.width,
        extent?.height else was.rect.height,
      )
      and is_signed_if_moved(was, now, organizer, after)
    :drop(name, added, rect) => before.things.get(name) is some(was)
      and was.added == added
      and after.things.get(name) is some(now)
      and is_moved(was, now, rect.x, rect.y, rect.width, rect.height)
      and is_signed_if_moved(was, now, organizer, after)
    :remove(name) => before.things.has(name) and not after.things.has(name)
    :set_min_flow(name, min_flow) => before.things.get(name) is some(was)
      and was.kind is :crowd
      and after.things.get(name) == Thing { ..was, min_flow }
    :set_max_walk(name, max_walk) => before.things.get(name) is some(was)
      and was.kind is :crowd
      and after.things.get(name) == Thing { ..was, max_walk }
    :set_people(name, people) => before.things.get(name) is some(was)
      and was.kind is :crowd
      and after.things.get(name) == Thing { ..was, people }
    :resize_field(field) => are_carried(before.things, after.things, before.field, field, Stamp {
      organizer,
      revision: after.revision,
    })
    :set_lane_width(_) | :set_flow_rate(_) | :set_clear_limit(_) => true
  }
}

// Where a thing is once the field has been resized. A gate whose cells are all in the last column
// goes to the new last column, and likewise for the last row.
pub spec fn destination(thing: Thing, from: Field, to: Field) -> Rect {
  rect = thing.rect
  if thing.kind is not :gate { return rect }
  is_in_last_column = every x in rect.x..rect.x + rect.width { x == from.width - 1 }
  is_in_last_row = every y in rect.y..rect.y + rect.height { y == from.height - 1 }
  Rect {
    ..rect,
    x: if is_in_last_column { to.width - 1 } else { rect.x },
    y: if is_in_last_row { to.height - 1 } else { rect.y },
  }
}

// It bears the resize's stamp only if its place is different.
pub spec fn after_resize(thing: Thing, from: Field, to: Field, stamp: Stamp) -> Thing {
  rect = destination(thing, from, to)
  if rect == thing.rect { thing } else { Thing { ..thing, rect, placed: stamp } }
}

pub spec fn are_carried(
  before: Map<Name, Thing>,
  after: Map<Name, Thing>,
  from: Field,
  to: Field,
  stamp: Stamp,
) -> Bool {
  every name: Name {
    if before.get(name) is some(was) {
      after.get(name) == after_resize(was, from, to, stamp)
    } else {
      not after.has(name)
    }
  }
}

// It keeps its kind, its targets and its head count.
spec fn is_moved(was: Thing, now: Thing, x: Int, y: Int, width: Int, height: Int) -> Bool {
  now == Thing { ..was, rect: now.rect, placed: now.placed }
    and now.rect.x == x
    and now.rect.y == y
    and now.rect.width == width
    and now.rect.height == height
}

spec fn is_signed(thing: Thing, organizer: Name, after: Layout) -> Bool {
  thing.placed.organizer == organizer and thing.placed.revision == after.revision
}

spec fn is_signed_if_moved(was: Thing, now: Thing, organizer: Name, after: Layout) -> Bool {
  if now.rect == was.rect { now.placed == was.placed } else { is_signed(now, organizer, after) }
}

// The change suits the layout as it is, and everything would fit. It may still be unsafe.
pub spec fn is_possible(change: Change, layout: Layout) -> Bool {
  match change {
    :put(:place(name, kind, rect)) => {
      not layout.things.has(name)
        and layout.things.count((_, thing) => thing.kind == kind) < quota(kind)
        and has_room(layout, name, kind, rect)
    }
    :put(:move(name, x, y, extent)) => {
      thing = layout.things.get(name) else return false
      width = extent?.width else thing.rect.width
      height = extent?.height else thing.rect.height
      has_room(layout, name, thing.kind, Rect { x, y, width, height })
    }
    :drop(name, added, rect) => {
      thing = layout.things.get(name) else return false
      thing.added == added and has_room(layout, name, thing.kind, rect)
    }
    :remove(name) => layout.things.has(name)
    :set_min_flow(name, _) | :set_max_walk(name, _) | :set_people(name, _) =>
      layout.things.get(name) is some(thing) and thing.kind is :crowd
    :resize_field(field) => can_resize(layout, field)
    :set_lane_width(_) | :set_flow_rate(_) | :set_clear_limit(_) => true
  }
}

pub spec fn can_resize(layout: Layout, field: Field) -> Bool {
  every name, thing in layout.things {
    rect = destination(thing, layout.field, field)
    fits(field, thing.kind, rect) and every other_name, other in layout.things {
      other_name == name or not share_a_cell(destination(other, layout.field, field), rect)
    }
  }
}

spec fn quota(kind: Kind) -> Int {
  if kind is :stall | :fence { 1000 } else { 32 }
}

spec fn fits(field: Field, kind: Kind, rect: Rect) -> Bool {
  rect.x + rect.width <= field.width
    and rect.y + rect.height <= field.height
    and (kind is not :gate or rect.lies_along_a_side(field))
}

// A thing is never in its own way.
spec fn has_room(layout: Layout, name: Name, kind: Kind, rect: Rect) -> Bool {
  fits(layout.field, kind, rect) and every other_name, other in layout.things {
    other_name == name or not share_a_cell(other.rect, rect)
  }
}

spec fn share_a_cell(a: Rect, b: Rect) -> Bool {
  any x: Int, y: Int { a.covers(x, y) and b.covers(x, y) }
}
