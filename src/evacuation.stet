// Checks that everyone who's counted can get out in a given time. traffic.stet finds streams of
// people that do, and this goes over them cell by cell, sharing no code with that search.
part of capacity

// Some of a crowd area's people, and the walk that they take.
pub data Stream { crowd: Name, shares: Int, walk: List<Spot> }

// People are counted in shares, since the fastest way out seldom divides them evenly.
pub data Evacuation { shares_per_person: Int, streams: List<Stream> }

// A lost gate is only ground, so a walk may cross it but not end there.
spec fn leads_out(layout: Layout, lost: Name?, crowd: Name, walk: [Spot]) -> Bool {
  if not is_walk_out(layout, crowd, walk) { return false }
  name = lost else return true
  gate = layout.things.get(name) else return true
  not gate.rect.covers(walk[walk.size - 1].0, walk[walk.size - 1].1)
}

spec fn shares_from(streams: [Stream], crowd: Name) -> Int {
  streams.sum(stream => if stream.crowd == crowd { stream.shares } else { 0 })
}

spec fn shares_through(streams: [Stream], spot: Spot) -> Int {
  streams.sum(stream => if stream.walk.has(spot) { stream.shares } else { 0 })
}

// All who are counted leave, and no cell has to pass more of them than the flow rate allows.
spec fn clears(layout: Layout, lost: Name?, seconds: Int, plan: Evacuation) -> Bool {
  plan.shares_per_person > 0
    and (every stream in plan.streams {
      stream.shares >= 0 and leads_out(layout, lost, stream.crowd, stream.walk)
    })
    and (every name, thing in layout.things {
      if thing.people is some(people) {
        shares_from(plan.streams, name) >= people * plan.shares_per_person
      }
    })
    and every spot: Spot {
      60 * shares_through(plan.streams, spot) <= seconds * layout.flow_rate * plan.shares_per_person
    }
}

// Everyone who's counted can get out in this time, without the gate that's lost, if one is.
pub spec fn can_clear(layout: Layout, lost: Name?, seconds: Int) -> Bool {
  opaque

  any plan: Evacuation { clears(layout, lost, seconds, plan) }
}

pub spec fn can_clear_whichever_gate_is_lost(layout: Layout, seconds: Int) -> Bool {
  every name, thing in layout.things {
    if thing.kind is :gate { can_clear(layout, name, seconds) }
  }
}

// ## The check

// Whether `plan` shows that the field clears in this time.
pub fn confirms_time(layout: Layout, lost: Name?, seconds: Int, plan: Evacuation) -> Bool {
  claim if result { can_clear(layout, lost, seconds) }

  seconds >= 0
    and plan.shares_per_person > 0
    and plan.streams.all(stream => stream.shares >= 0 and joins_an_open_gate(layout, lost, stream))
    and takes_everyone(layout, plan)
    and fit_the_cells(
      layout,
      plan.streams,
      seconds * layout.flow_rate * plan.shares_per_person / 60,
    )
}

fn joins_an_open_gate(layout: Layout, lost: Name?, stream: Stream) -> Bool {
  if not joins_the_ends(layout, stream.crowd, stream.walk) { return false }
  name = lost else return true
  gate = layout.things.get(name) else return true
  not gate.rect.has(stream.walk[stream.walk.size - 1])
}

fn takes_everyone(layout: Layout, plan: Evacuation) -> Bool {
  claim if result {
    every name, thing in layout.things {
      if thing.people is some(people) {
        shares_from(plan.streams, name) >= people * plan.shares_per_person
      }
    }
  }

  for name, thing in layout.things {
    people = thing.people else continue
    shares = plan.streams.sum(stream => if stream.crowd == name { stream.shares } else { 0 })
    if shares < people * plan.shares_per_person { return false }
  }

  true
}

// Whether the streams keep to walkable cells, and put no more than `most` shares through any.
fn fit_the_cells(layout: Layout, streams: [Stream], most: Int) -> Bool {
  require most >= 0, every stream in streams { stream.shares >= 0 }
  claim if result {
    (every stream in streams {
      every spot in stream.walk { is_walkable(layout, spot.0, spot.1) }
    }) and every spot: Spot { shares_through(streams, spot) <= most }
  }

  is_open = walkable_cells(layout)
  height = layout.field.height
  var room = List.filled(is_open.size, most)
  for stream in streams {
    for (x, y) in stream.walk {
      if not (0 <= x < max_side and 0 <= y < height and is_open[y * max_side + x]) { return false }
      if room[y * max_side + x] < stream.shares { return false }
      room[y * max_side + x] -= stream.shares
    }
  }

  true
}
