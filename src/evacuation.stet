// Checks that everyone who's counted can get out in a given time. traffic.stet finds streams of
// people that do, and this goes over them cell by cell, sharing no code with that search.
part of capacity

// Some of a crowd area's people, and the walk that they take.
pub data Stream { crowd: Name, shares: Int, walk: List<Spot> }

// People are counted in shares, since the fastest way out seldom divides them evenly.
pub data Evacuation { shares_per_person: Int, streams: List<Stream> }

// Nobody walks on a lost gate's cells.
spec fn is_shut(layout: Layout, lost: Name?, spot: Spot) -> Bool {
  name = lost else return false
  gate = layout.things.get(name) else return false
  gate.rect.covers(spot.0, spot.1)
}

spec fn leads_out(layout: Layout, lost: Name?, crowd: Name, walk: [Spot]) -> Bool {
  is_walk_out(layout, crowd, walk) and every spot in walk { not is_shut(layout, lost, spot) }
}

spec fn shares_from(streams: [Stream], crowd: Name) -> Int {
  streams.sum(stream => if stream.crowd == crowd { stream.shares } else { 0 })
}

spec fn shares_through(streams: [Stream], spot: Spot) -> Int {
  streams.sum(stream => if stream.walk.has(spot) { stream.shares } else { 0 })
}

// All who are counted leave, and no cell has to pass more of them than the flow rate allows.
spec fn clears(layout: Layout, lost: Name?, seconds: Int, plan: Evacuation) -> Bool {
  plan.shares_per_person > 0
    and (every stream in plan.streams {
      stream.shares >= 0 and leads_out(layout, lost, stream.crowd, stream.walk)
    })
    and (every name, thing in layout.things {
      if thing.people is some(people) {
        shares_from(plan.streams, name) >= people * plan.shares_per_person
      }
    })
    and every spot: Spot {
      60 * shares_through(plan.streams, spot) <= seconds * layout.flow_rate * plan.shares_per_person
    }
}

// Everyone who's counted can get out in this time, without the gate that's lost, if one is.
pub spec fn can_clear(layout: Layout, lost: Name?, seconds: Int) -> Bool {
  opaque

  any plan: Evacuation { clears(layout, lost, seconds, plan) }
}

pub spec fn can_clear_whichever_gate_is_lost(layout: Layout, seconds: Int) -> Bool {
  every name, thing in layout.things {
    if thing.kind is :gate { can_clear(layout, name, seconds) }
  }
}

pub proof fn more_time_is_enough(layout: Layout, lost: Name?, seconds: Int, more: Int) {
  require can_clear(layout, lost, seconds), seconds <= more
  claim can_clear(layout, lost, more)
}

// Whoever walks out from one of these crowd areas has to go through one of these spots, or else
// set foot in the gate that's lost.
pub spec fn are_behind(layout: Layout, lost: Name?, crowds: [Name], spots: [Spot]) -> Bool {
  every crowd in crowds {
    every walk: [Spot] {
      if is_walk_out(layout, crowd, walk) {
        any spot in walk { spots.has(spot) or is_shut(layout, lost, spot) }
      }
    }
  }
}

pub spec fn people_in(layout: Layout, crowds: [Name]) -> Int {
  crowds.sum(crowd => head_count(layout, crowd))
}

spec fn head_count(layout: Layout, crowd: Name) -> Int {
  thing = layout.things.get(crowd) else return 0
  thing.people else 0
}

// Wherever a line is drawn, it has time to pass all the people who are behind it.
pub proof fn no_cross_section_needs_longer(
  layout: Layout,
  lost: Name?,
  seconds: Int,
  crowds: [Name],
  spots: [Spot],
) {
  require can_clear(layout, lost, seconds), are_behind(layout, lost, crowds, spots)
  require crowds.all_distinct(crowd => crowd)
  claim 60 * people_in(layout, crowds) <= seconds * layout.flow_rate * spots.size

  prove every plan: Evacuation {
    if clears(layout, lost, seconds, plan) {
      60 * people_in(layout, crowds) <= seconds * layout.flow_rate * spots.size
    }
  } by {
    if clears(layout, lost, seconds, plan) {
      (streams, per_person) = (plan.streams, plan.shares_per_person)
      room = seconds * layout.flow_rate * per_person

      // All their shares set out, each goes through a spot, and no spot passes more than its room.
      all_set_out(layout, streams, per_person, crowds)
      all_go_through(streams, crowds, spots)
      spots_pass_no_more(streams, spots, room)
      prove 60 * people_in(layout, crowds) * per_person
        <= seconds * layout.flow_rate * spots.size * per_person
    }
  }
}

proof fn all_set_out(layout: Layout, streams: [Stream], per_person: Int, crowds: [Name]) {
  require every stream in streams { stream.shares >= 0 }
  require every name, thing in layout.things {
    if thing.people is some(people) { shares_from(streams, name) >= people * per_person }
  }

  claim people_in(layout, crowds) * per_person <= crowds.sum(crowd => shares_from(streams, crowd))

  if crowds.size > 0 {
    all_set_out(layout, streams, per_person, crowds[..crowds.size - 1])
  }
}

proof fn all_go_through(streams: [Stream], crowds: [Name], spots: [Spot]) {
  require crowds.all_distinct(crowd => crowd)
  require every stream in streams {
    stream.shares >= 0
      and if crowds.has(stream.crowd) {
        any spot in stream.walk { spots.has(spot) }
      }
  }

  claim crowds.sum(crowd => shares_from(streams, crowd))
    <= spots.sum(spot => shares_through(streams, spot))

  sum_by_rows_or_columns(
    crowds,
    streams,
    (crowd, stream) => if stream.crowd == crowd { stream.shares } else { 0 },
    crowd => shares_from(streams, crowd),
    stream => counted_for(stream, crowds),
  )
  sum_by_rows_or_columns(
    spots,
    streams,
    (spot, stream) => if stream.walk.has(spot) { stream.shares } else { 0 },
    spot => shares_through(streams, spot),
    stream => counted_at(stream, spots),
  )
  prove every stream in streams { counted_for(stream, crowds) <= counted_at(stream, spots) } by {
    counts_once(stream, crowds)
  }
}

spec fn counted_for(stream: Stream, crowds: [Name]) -> Int {
  crowds.sum(crowd => if stream.crowd == crowd { stream.shares } else { 0 })
}

spec fn counted_at(stream: Stream, spots: [Spot]) -> Int {
  spots.sum(spot => if stream.walk.has(spot) { stream.shares } else { 0 })
}

proof fn counts_once(stream: Stream, crowds: [Name]) {
  require crowds.all_distinct(crowd => crowd)
  claim counted_for(stream, crowds) == if crowds.has(stream.crowd) { stream.shares } else { 0 }

  if crowds.size > 0 { counts_once(stream, crowds[..crowds.size - 1]) }
}

proof fn spots_pass_no_more(streams: [Stream], spots: [Spot], room: Int) {
  require every spot in spots { 60 * shares_through(streams, spot) <= room }
  claim 60 * spots.sum(spot => shares_through(streams, spot)) <= room * spots.size

  if spots.size > 0 { spots_pass_no_more(streams, spots[..spots.size - 1], room) }
}

// ## The check

// Whether `plan` shows that the field clears in this time.
pub fn confirms_time(layout: Layout, lost: Name?, seconds: Int, plan: Evacuation) -> Bool {
  claim if result { can_clear(layout, lost, seconds) }

  seconds >= 0
    and plan.shares_per_person > 0
    and plan.streams.all(stream => {
      stream.shares >= 0
        and joins_the_ends(layout, stream.crowd, stream.walk)
        and keeps_off_the_lost_gate(layout, lost, stream.walk)
    })
    and takes_everyone(layout, plan)
    and fit_the_cells(
      layout,
      plan.streams,
      seconds * layout.flow_rate * plan.shares_per_person / 60,
    )
}

fn keeps_off_the_lost_gate(layout: Layout, lost: Name?, walk: [Spot]) -> Bool {
  name = lost else return true
  gate = layout.things.get(name) else return true
  not walk.any(spot => gate.rect.has(spot))
}

fn takes_everyone(layout: Layout, plan: Evacuation) -> Bool {
  claim if result {
    every name, thing in layout.things {
      if thing.people is some(people) {
        shares_from(plan.streams, name) >= people * plan.shares_per_person
      }
    }
  }

  for name, thing in layout.things {
    people = thing.people else continue
    shares = plan.streams.sum(stream => if stream.crowd == name { stream.shares } else { 0 })
    if shares < people * plan.shares_per_person { return false }
  }

  true
}

// Whether the streams keep to walkable cells, and put no more than `most` shares through any.
fn fit_the_cells(layout: Layout, streams: [Stream], most: Int) -> Bool {
  require most >= 0, every stream in streams { stream.shares >= 0 }
  claim if result {
    (every stream in streams {
      every spot in stream.walk { is_walkable(layout, spot.0, spot.1) }
    }) and every spot: Spot { shares_through(streams, spot) <= most }
  }

  is_open = walkable_cells(layout)
  height = layout.field.height
  var room = List.filled(is_open.size, most)
  for done, stream in streams {
    invariant every x in 0..max_side, y in 0..height {
      0 <= room[y * max_side + x] <= most - shares_through(streams[..done], (x, y))
    }

    is_on_ground = stream.walk.all(((x, y)) => {
      0 <= x < max_side and 0 <= y < height and is_open[y * max_side + x]
    })

    if not is_on_ground or not take_room(edit room, height, stream) { return false }
  }

  true
}

// Returns false if one of the stream's cells hasn't room for it.
fn take_room(edit room: List<Int>, height: Int, stream: Stream) -> Bool {
  proved require 0 <= height <= max_side, room.size == height * max_side, stream.shares >= 0
  proved require every spot in stream.walk { 0 <= spot.0 < max_side and 0 <= spot.1 < height }
  claim room.size == (old room).size
  claim every i in 0..room.size { min((old room)[i], 0) <= room[i] <= (old room)[i] }
  claim if result {
    every spot in stream.walk {
      room[spot.1 * max_side + spot.0] <= (old room)[spot.1 * max_side + spot.0] - stream.shares
    }
  }

  for (x, y) in stream.walk {
    if room[y * max_side + x] < stream.shares { return false }
    room[y * max_side + x] -= stream.shares
  }

  true
}
