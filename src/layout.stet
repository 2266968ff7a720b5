// The field and all that stands on it. Only this module can edit a Layout, and it keeps things
// apart and on the field.
import server/store
import ./effects
import ./geometry { Coordinate, Extent, Field, Rect }
import ./refusal { Refusal }
import ./things { HeadCount, Kind, Name, Stamp, Target, Thing }

pub type LaneWidth = Int where 1 <= it <= 20

// How many people pass through one metre of width in a minute.
pub type FlowRate = Int where 1 <= it <= 1000

// The most seconds that the field may take to clear, whichever one gate is lost.
pub type ClearLimit = Int where 1 <= it <= 86_400

pub type Placement =
  | place(Name, Kind, Rect)
  | move(Name, x: Coordinate, y: Coordinate, new_extent: Extent?)

pub type Change =
  | put(Placement)
  | drop(Name, added: Int, Rect)  // moves a thing, unless a newer one has taken its name
  | remove(Name)
  | set_min_flow(Name, Target?)
  | set_max_walk(Name, Target?)
  | set_people(Name, HeadCount?)
  | resize_field(Field)
  | set_lane_width(LaneWidth)
  | set_flow_rate(FlowRate)
  | set_clear_limit(ClearLimit?)

pub type Layout {
  pub readonly revision: Int = 0,         // how many changes have been made
  pub readonly changed_by: Name? = none,  // who made the last one
  pub readonly field: Field = Field { width: 100, height: 60 },
  pub readonly lane_width: LaneWidth = 4,
  pub readonly flow_rate: FlowRate = 66,
  pub readonly things: Map<Name, Thing> = Map(),
  pub readonly clear_limit: ClearLimit? = none,
}
  // No two things overlap.
  // allow(slow-guard): only the store reads a Layout, and each kind of thing has a quota.
  claim every name, thing in @things {
    every other_name, other in @things { name == other_name or not thing.rect.overlaps(other.rect) }
  }

  // Everything is on the field, and every gate is on its edge.
  claim every _, thing in @things {
    thing.rect.x + thing.rect.width <= @field.width
      and thing.rect.y + thing.rect.height <= @field.height
      and (thing.kind is not :gate or @field.has_on_edge(thing.rect))
  }

pub Layout is store.Row

// The store tests the claims above as it reads, so they have to call code. This says the same cell
// by cell, and shares nothing with that code.
pub proof fn things_are_apart_and_in_place(layout: Layout, name: Name, x: Int, y: Int) {
  require layout.things.has(name) and layout.things[name].rect.covers(x, y)
  claim 0 <= x < layout.field.width and 0 <= y < layout.field.height
  claim every other_name, other in layout.things {
    other_name == name or not other.rect.covers(x, y)
  }

  claim if layout.things[name].kind is :gate {
    layout.things[name].rect.lies_along_a_side(layout.field)
  }
}

pub fn Layout.new() -> Layout { Layout {} }

pub fn Layout.thing(self, name: Name) -> Thing fails Refusal {
  @things.get(name) else fail Refusal.missing(name)
}

// The thing that was added at this revision, and not a newer one of the same name.
pub fn Layout.same_thing(self, name: Name, added: Int) -> Thing fails Refusal {
  thing = @thing(name)
  if thing.added != added { fail Refusal.missing(name) }
  thing
}

fn Layout.crowd(self, name: Name) -> Thing fails Refusal {
  thing = @thing(name)
  if thing.kind is not :crowd { fail Refusal.not_a_crowd(name) }
  thing
}

// The things of one kind, in order of their names.
pub fn Layout.all_of(self, kind: Kind) -> List<(Name, Thing)> {
  @things.filter((_, thing) => thing.kind == kind).into_list().sorted_by(((name, _)) => name[..])
}

// The layout as it would be if this gate were lost, when it counts as a fence.
pub fn Layout.with_gate_shut(self, gate: Name) -> Layout {
  var shut = copy self
  shut.things[gate].kind = :fence
  shut
}

pub fn Layout.apply(edit self, change: Change, organizer: Name) fails Refusal {
  claim succeeds == effects.is_possible(change, old self)
  claim if succeeds { effects.did_just(change, organizer, old self, self) }

  stamp = Stamp { organizer, revision: @revision + 1 }
  match change {
    :put(:place(name, kind, rect)) =>
      @place(name, Thing { kind, rect, placed: stamp, added: stamp.revision })
    :put(:move(name, x, y, new_extent)) => {
      thing = @thing(name)
      @put(name, thing.put_at(thing.rect.moved(x, y, new_extent), stamp))
    }
    :drop(name, added, rect) => @put(name, @same_thing(name, added).put_at(rect, stamp))
    :remove(name) => if @things.swap_remove(name) is none { fail Refusal.missing(name) }
    :set_min_flow(name, min_flow) => @put(name, Thing { ..@crowd(name), min_flow })
    :set_max_walk(name, max_walk) => @put(name, Thing { ..@crowd(name), max_walk })
    :set_people(name, people) => @put(name, Thing { ..@crowd(name), people })
    :resize_field(field) => @resize(field, stamp)
    :set_lane_width(width) => @lane_width = width
    :set_flow_rate(rate) => @flow_rate = rate
    :set_clear_limit(limit) => @clear_limit = limit
  }

  @revision = stamp.revision
  @changed_by = organizer
}

fn Layout.place(edit self, name: Name, thing: Thing) fails Refusal {
  if @things.has(name) { fail Refusal.exists(name) }
  if @things.count((_, other) => other.kind == thing.kind) >= thing.kind.max_count {
    fail Refusal.too_many(thing.kind)
  }

  @put(name, thing)
}

// Adds a thing, or replaces the one that has this name.
fn Layout.put(edit self, name: Name, thing: Thing) fails Refusal {
  claim if succeeds { @things.get(name) == thing }
  claim every other: Name {
    other == name or @things.get(other) == (old @things).get(other)
  }

  check_fits(@field, name, thing)
  check_apart(@things, name, thing.rect)
  @things[name] = thing
}

// All the gates are carried before any is checked for overlaps, since one may land where another
// was.
fn Layout.resize(edit self, field: Field, stamp: Stamp) fails Refusal {
  claim succeeds == effects.can_resize(old self, field)
  claim if succeeds {
    identical(self, Layout { ..old self, field, things: @things })
      and effects.are_carried((old self).things, @things, (old self).field, field, stamp)
  }

  resized = with_gates_carried(@things, @field, field, stamp)
  prove every name, thing in @things {
    resized.has(name)
      and resized[name].kind == thing.kind
      and resized[name].rect == effects.destination(thing, @field, field)
  }

  prove every name, _ in resized { @things.has(name) }
  for name, thing in resized { check_fits(field, name, thing) }
  for name, thing in resized {
    invariant every done, moved in resized {
      _rest.has(done) or moved.rect == @things[done].rect or is_apart(resized, done, moved.rect)
    }

    if thing.rect != @things[name].rect { check_apart(resized, name, thing.rect) }
  }

  prove every name, thing in resized { is_apart(resized, name, thing.rect) }
  @field = field
  @things = resized
}

fn with_gates_carried(
  things: Map<Name, Thing>,
  from: Field,
  to: Field,
  stamp: Stamp,
) -> Map<Name, Thing> {
  claim effects.are_carried(things, result, from, to, stamp)

  var carried = copy things
  for name, thing in things {
    invariant every key: Name {
      if things.get(key) is some(was) and not _rest.has(key) {
        carried.get(key) == effects.after_resize(was, from, to, stamp)
      } else {
        carried.get(key) == things.get(key)
      }
    }

    if thing.kind is not :gate { continue }
    carried[name] = thing.put_at(thing.rect.carried(from, to), stamp)
  }

  carried
}

spec fn is_apart(things: Map<Name, Thing>, name: Name, rect: Rect) -> Bool {
  every other_name, other in things { other_name == name or not other.rect.overlaps(rect) }
}

fn check_apart(things: Map<Name, Thing>, name: Name, rect: Rect) fails Refusal {
  claim succeeds == is_apart(things, name, rect)

  for other_name, other in things {
    if other_name != name and other.rect.overlaps(rect) { fail Refusal.overlaps(other_name) }
  }
}

fn check_fits(field: Field, name: Name, thing: Thing) fails Refusal {
  if not field.holds(thing.rect) { fail Refusal.outside(name) }
  if thing.kind is :gate and not field.has_on_edge(thing.rect) { fail Refusal.off_edge(name) }
}
