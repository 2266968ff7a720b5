// Says when the widths and times that were found for one layout hold for another.
part of capacity

// They differ in nothing but their targets, lane widths, limits and who did what.
pub spec fn are_alike(a: Layout, b: Layout) -> Bool {
  a.field == b.field and a.flow_rate == b.flow_rate and has_all_of(a, b) and has_all_of(b, a)
}

spec fn has_all_of(a: Layout, b: Layout) -> Bool {
  every name, thing in b.things {
    a.things.get(name) is some(own)
      and own.kind == thing.kind
      and own.rect == thing.rect
      and own.people == thing.people
  }
}

pub fn is_like(a: Layout, b: Layout) -> Bool {
  claim result == are_alike(a, b)

  a.field == b.field and a.flow_rate == b.flow_rate and matches_all(a, b) and matches_all(b, a)
}

fn matches_all(a: Layout, b: Layout) -> Bool {
  claim result == has_all_of(a, b)

  b.things.all((name, thing) => {
    own = a.things.get(name) else return false
    own.kind == thing.kind and own.rect == thing.rect and own.people == thing.people
  })
}

pub proof fn widths_carry_over(a: Layout, b: Layout, name: Name?, width: Int) {
  require are_alike(a, b), has_room_for(a, name, width)
  claim has_room_for(b, name, width)

  prove every files: [List<Spot>] {
    if are_side_by_side(a, name, files) { are_side_by_side(b, name, files) }
  } by {
    if are_side_by_side(a, name, files) {
      prove every file in files { is_walk_out(b, name, file) } by {
        walks_carry_over(a, b, name, file)
      }
    }
  }
}

pub proof fn times_carry_over(a: Layout, b: Layout, lost: Name?, seconds: Int) {
  require are_alike(a, b), can_clear(a, lost, seconds)
  claim can_clear(b, lost, seconds)

  prove every plan: Evacuation {
    if clears(a, lost, seconds, plan) { clears(b, lost, seconds, plan) }
  } by {
    if clears(a, lost, seconds, plan) {
      prove every stream in plan.streams { leads_out(b, lost, stream.crowd, stream.walk) } by {
        walks_carry_over(a, b, stream.crowd, stream.walk)
      }
    }
  }
}

proof fn walks_carry_over(a: Layout, b: Layout, name: Name?, walk: [Spot]) {
  require are_alike(a, b), is_walk_out(a, name, walk)
  claim is_walk_out(b, name, walk)
}
