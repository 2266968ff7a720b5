import ./samples { layout_of }

test "things may touch, but not share a cell" {
  tacos = "place stall tacos 10 10 4 3"
  for corner in ["14 10", "8 10", "10 13", "10 8"] {
    expect layout_of([tacos, "place fence f {corner} 2 2"]).things.size == 2
  }

  for rect in ["13 12 2 2", "9 9 2 2", "11 11 1 1", "0 0 50 50", "11 0 1 50"] {
    expect layout_of([tacos, "place crowd c {rect}"]) fails Refusal.overlaps("tacos")
  }
}

test "a thing has to be on the field" {
  expect layout_of(["place stall s 98 58 2 2"]).revision == 1
  expect layout_of(["place stall s 99 58 2 2"]) fails Refusal.outside("s")
  expect layout_of(["place stall s 98 59 2 2"]) fails Refusal.outside("s")
}

test "a gate lies along an edge" {
  for rect in ["5 0 6 1", "5 59 6 1", "0 5 1 6", "99 5 1 6"] {
    expect layout_of(["place gate g {rect}"]).revision == 1
  }

  for rect in ["5 1 6 1", "5 0 6 2", "5 0 1 6", "0 5 6 1"] {
    expect layout_of(["place gate g {rect}"]) fails Refusal.off_edge("g")
  }
}

expect layout_of(["place stall a 0 0 1 1", "place fence a 5 5 1 1"]) fails Refusal.exists("a")

test "each kind has a quota" {
  lines = List.filled_by(33, i => "place stage s{i} {i} 0 1 1")
  var full = layout_of(lines[..32].map(line => line[..]))
  expect full.apply(samples.change_of(lines[32]), "ann") fails Refusal.too_many(:stage)
  full.apply(samples.change_of("place stall s32 32 0 1 1"), "ann")
}

test "a thing may move onto its own ground, and be turned, but not move onto another" {
  start = ["place stall a 0 0 4 2", "place stall b 10 0 4 2"]
  expect layout_of([start[0], "move a 1 0"]).things["a"].rect
    == Rect { x: 1, y: 0, width: 4, height: 2 }
  expect layout_of([start[0], "move a 0 0 2 4"]).things["a"].rect
    == Rect { x: 0, y: 0, width: 2, height: 4 }
  expect layout_of([start[0], start[1], "move a 7 1"]) fails Refusal.overlaps("b")
  expect layout_of([start[0], start[1], "remove b", "move a 7 1"]).things.keys() == ["a"]
}

expect layout_of(["move a 1 1"]) fails Refusal.missing("a")
expect layout_of(["remove a"]) fails Refusal.missing("a")
expect layout_of(["place gate g 5 0 6 1", "move g 5 1"]) fails Refusal.off_edge("g")

test "the field can't be resized from under a thing" {
  expect layout_of(["place stall s 8 8 2 2", "field 10 10"]).field
    == Field { width: 10, height: 10 }
  expect layout_of(["place stall s 8 8 2 2", "field 9 10"]) fails Refusal.outside("s")
  expect layout_of(["place gate g 99 5 1 6", "field 200 60"]) fails Refusal.off_edge("g")
}

expect layout_of(["place stall s 0 0 1 1", "target s flow 5"]) fails Refusal.not_a_crowd("s")
