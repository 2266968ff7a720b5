import ./samples { change_of, layout_of }

// The gates are `east` in the top two rows, and `south` in the last.
// .c.#..G
// .c....G
// .......
// .d....G
fn yard() -> Layout {
  layout_of([
    "field 7 4",
    "place crowd c 1 0 1 2",
    "place crowd d 1 3 1 1",
    "place fence f 3 0 1 1",
    "place gate east 6 0 1 2",
    "place gate south 6 3 1 1",
    "target c flow 67",
    "target d flow 66",
  ])
}

// Straight from a crowd area to a gate.
fn along(y: Int) -> List<Spot> { List.filled_by(6, i => (1 + i, y)) }

test "the check passes files that walk out side by side, and only as many as there are" {
  detour: List<Spot> = [(1, 0), (0, 0), (0, 1), (0, 2)] + along(2) + [(6, 3)]
  expect confirms(yard(), "c", 2, [along(1), detour])
  expect confirms(yard(), "south", 1, [along(3)]) and confirms(yard(), "south", 1, [detour])
  expect not confirms(yard(), "c", 3, [along(1), detour])
}

test "the check rejects a file that shares a cell, crosses a fence, jumps or leaves the field" {
  expect not confirms(yard(), "c", 2, [along(1), [(1, 0), (2, 0)] + along(1)[1..]])
  expect not confirms(yard(), "c", 1, [along(0)])
  expect not confirms(yard(), "c", 1, [[(1, 1), (6, 1)]])
  expect not confirms(yard(), "c", 1, [[(1, 0)] + along(1)[1..]])
  expect not confirms(yard(), "c", 1, [along(1) + [(7, 1), (7, 0), (6, 0)]])
  expect not confirms(yard(), "d", 1, [[(1, 3)] + along(4) + [(6, 3)]])
}

test "the check rejects a file that stops short, or is another crowd's or another gate's" {
  expect not confirms(yard(), "c", 1, [[]])
  expect not confirms(yard(), "c", 1, [copy along(1)[1..]])
  expect not confirms(yard(), "c", 1, [copy along(1)[..5]])
  expect not confirms(yard(), "c", 1, [along(3)])
  expect not confirms(yard(), "east", 1, [along(3)])
}

test "the check passes crowds together only if each has enough files of its own, all apart" {
  upper: List<Spot> = [(1, 0), (2, 0), (2, 1), (3, 1), (4, 1), (4, 0), (5, 0), (6, 0)]
  lower: List<Spot> = [(1, 1)] + along(2) + [(6, 1)]
  expect confirms_together(yard(), ["c", "d"], [upper, lower, along(3)])
  expect confirms_together(yard(), ["d"], [upper, along(3)])
  expect not confirms_together(yard(), ["c", "d"], [upper, along(3)])
  expect not confirms_together(yard(), ["c", "d"], [upper, lower])

  to_the_same_gate: List<Spot> = [(1, 1)] + along(2) + [(6, 3)]
  expect confirms_together(yard(), ["c"], [upper, to_the_same_gate])
  expect not confirms_together(yard(), ["c", "d"], [upper, to_the_same_gate, along(3)])
}

// At 60 a minute, a cell passes one person a second.
fn counted_yard() -> Layout {
  var plan = yard()
  for line in ["flow-rate 60", "people c 5", "people d 1"] { plan.apply(change_of(line), "ann") }
  plan
}

// Each person is two shares.
fn clears_in(seconds: Int, lost: Name?, streams: [(Name, Int, List<Spot>)]) -> Bool {
  confirms_time(counted_yard(), lost, seconds, Evacuation {
    shares_per_person: 2,
    streams: streams.map(((crowd, shares, walk)) => Stream { crowd, shares, walk }),
  })
}

test "the check passes a time only if all are taken out, and no cell passes too many" {
  detour: List<Spot> = [(1, 1)] + along(2) + [(6, 3)]
  expect clears_in(5, none, [("c", 10, along(1)), ("d", 2, along(3))])
  expect not clears_in(4, none, [("c", 10, along(1)), ("d", 2, along(3))])
  expect not clears_in(5, none, [("c", 9, along(1)), ("d", 3, along(3))])
  expect not clears_in(5, none, [("c", 10, along(1))])
  expect clears_in(6, none, [("c", 10, detour), ("d", 2, along(3))])
  expect not clears_in(5, none, [("c", 10, detour), ("d", 2, along(3))])
}

test "the check rejects a stream that enters the lost gate, crosses a fence or is another area's" {
  (over, around) = (along(3) + [(6, 2), (6, 1)], along(3)[..5] + [(5, 2), (6, 2), (6, 1)])
  expect not clears_in(9, "south", [("c", 10, along(1)), ("d", 2, along(3))])
  expect not clears_in(9, "south", [("c", 10, along(1)), ("d", 2, over)])
  expect clears_in(9, "south", [("c", 10, along(1)), ("d", 2, around)])
  expect not clears_in(9, none, [("c", 10, along(0)), ("d", 2, along(3))])
  expect not clears_in(9, none, [("c", 10, along(3)), ("d", 2, along(3))])
}
