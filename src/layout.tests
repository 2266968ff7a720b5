import ./samples { layout_of }

test "things may touch, but not share a cell" {
  tacos = "place stall tacos 10 10 4 3"
  for corner in ["14 10", "8 10", "10 13", "10 8"] {
    expect layout_of([tacos, "place fence f {corner} 2 2"]).things.size == 2
  }

  for rect in ["13 12 2 2", "9 9 2 2", "11 11 1 1", "0 0 50 50", "11 0 1 50"] {
    expect layout_of([tacos, "place crowd c {rect}"]) fails Refusal.overlaps("tacos")
  }
}

test "a thing has to be on the field" {
  expect layout_of(["place stall s 98 58 2 2"]).revision == 1
  expect layout_of(["place stall s 99 58 2 2"]) fails Refusal.outside("s")
  expect layout_of(["place stall s 98 59 2 2"]) fails Refusal.outside("s")
}

test "a gate lies along an edge" {
  for rect in ["5 0 6 1", "5 59 6 1", "0 5 1 6", "99 5 1 6"] {
    expect layout_of(["place gate g {rect}"]).revision == 1
  }

  for rect in ["5 1 6 1", "5 0 6 2", "5 0 1 6", "0 5 6 1"] {
    expect layout_of(["place gate g {rect}"]) fails Refusal.off_edge("g")
  }
}

expect layout_of(["place stall a 0 0 1 1", "place fence a 5 5 1 1"]) fails Refusal.exists("a")

test "each kind has a quota" {
  lines = List.filled_by(33, i => "place stage s{i} {i} 0 1 1")
  var full = layout_of(lines[..32].map(line => line[..]))
  expect full.apply(samples.change_of(lines[32]), "ann") fails Refusal.too_many(:stage)
  full.apply(samples.change_of("place stall s32 32 0 1 1"), "ann")
}

test "a thing may move onto its own ground, and be turned, but not move onto another" {
  start = ["place stall a 0 0 4 2", "place stall b 10 0 4 2"]
  expect layout_of([start[0], "move a 1 0"]).things["a"].rect
    == Rect { x: 1, y: 0, width: 4, height: 2 }
  expect layout_of([start[0], "move a 0 0 2 4"]).things["a"].rect
    == Rect { x: 0, y: 0, width: 2, height: 4 }
  expect layout_of([start[0], start[1], "move a 7 1"]) fails Refusal.overlaps("b")
  expect layout_of([start[0], start[1], "remove b", "move a 7 1"]).things.keys() == ["a"]
}

expect layout_of(["move a 1 1"]) fails Refusal.missing("a")
expect layout_of(["remove a"]) fails Refusal.missing("a")
expect layout_of(["place gate g 5 0 6 1", "move g 5 1"]) fails Refusal.off_edge("g")

test "the field can't be resized from under a thing" {
  expect layout_of(["place stall s 8 8 2 2", "field 10 10"]).field
    == Field { width: 10, height: 10 }
  expect layout_of(["place stall s 8 8 2 2", "field 9 10"]) fails Refusal.outside("s")
  expect layout_of(["place gate g 99 5 1 6", "field 200 10"]) fails Refusal.outside("g")
  expect layout_of(["place gate g 90 59 6 1", "field 95 70"]) fails Refusal.outside("g")
  expect layout_of(["place gate g 94 0 6 1", "field 99 60"]) fails Refusal.outside("g")
}

// Where a gate of a 10 by 10 m field is after bo's resize, and whose name it bears.
fn gate_after(rect: Str, size: Str) -> Text {
  var plan = layout_of(["field 10 10", "place gate g {rect}"])
  plan.apply(samples.change_of("field {size}"), "bo")
  gate = plan.things["g"]
  "{gate.rect.x} {gate.rect.y} {gate.rect.width} {gate.rect.height} {gate.placed.organizer}"
}

test "a gate goes with the east or south edge that it lies along, and with no other" {
  expect gate_after("9 2 1 4", "14 12") == "13 2 1 4 bo"
  expect gate_after("9 2 1 4", "7 6") == "6 2 1 4 bo"
  expect gate_after("9 2 1 4", "10 12") == "9 2 1 4 ann"
  expect gate_after("2 9 4 1", "14 12") == "2 11 4 1 bo"
  expect gate_after("2 9 4 1", "14 10") == "2 9 4 1 ann"

  // These reach a corner.
  expect gate_after("9 6 1 4", "14 12") == "13 6 1 4 bo"
  expect gate_after("6 9 4 1", "14 12") == "6 11 4 1 bo"
  expect gate_after("6 0 4 1", "14 12") == "6 0 4 1 ann"
  expect gate_after("0 6 1 4", "14 12") == "0 6 1 4 ann"
}

test "a one-cell gate in a corner goes with each of those edges that it's on" {
  expect gate_after("9 9 1 1", "500 500") == "499 499 1 1 bo"
  expect gate_after("9 9 1 1", "1 1") == "0 0 1 1 bo"
  expect gate_after("9 0 1 1", "14 12") == "13 0 1 1 bo"
  expect gate_after("0 9 1 1", "14 12") == "0 11 1 1 bo"
  expect gate_after("0 0 1 1", "14 12") == "0 0 1 1 ann"
}

test "in a field that's one cell wide, the first column is also the last" {
  expect layout_of(["field 1 9", "place gate g 0 2 1 4", "field 5 9"]).things["g"].rect.x == 4
}

test "only gates are carried" {
  kind = each("stall", "fence", "stage", "aid", "crowd")
  expect layout_of(["place {kind} k 99 59 1 1", "field 200 200"]).things["k"].rect
    == Rect { x: 99, y: 59, width: 1, height: 1 }
}

test "a gate may be carried to where another was, whichever was placed first" {
  (east, south) = ("place gate east 99 55 1 5", "place gate south 95 59 4 1")
  (first, second) = each((east, south), (south, east))
  resized = layout_of([first, second, "field 99 70"])
  expect resized.things["east"].rect == Rect { x: 98, y: 55, width: 1, height: 5 }
  expect resized.things["south"].rect == Rect { x: 95, y: 69, width: 4, height: 1 }
}

test "no gate is carried if one would land on something, and the refusal names what's in the way" {
  (line, size, refusal) = each(
    ("place stall s 89 7 1 1", "90 50", Refusal.overlaps("s")),
    ("place stall s 22 49 1 1", "90 50", Refusal.overlaps("s")),
    ("place gate north 86 0 4 1", "90 50", Refusal.overlaps("north")),
    ("place gate corner 99 59 1 1", "26 50", Refusal.overlaps("corner")),
    ("place stall s 89 7 2 1", "90 50", Refusal.outside("s")),
  )
  before = layout_of(["place gate east 99 0 1 9", "place gate south 20 59 6 1", line])
  var plan = copy before
  plan.apply(samples.change_of("field {size}"), "bo") catch found {
    expect found == refusal and plan == before
    return
  }

  panic("the resize was accepted")
}

expect layout_of(["place stall s 0 0 1 1", "target s flow 5"]) fails Refusal.not_a_crowd("s")
