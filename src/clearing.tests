import ./samples { layout_of }

// Each crowd is in a pen of its own, with a gap of 1 m. At 60 a minute, that's one person a second.
fn pens(counts: [Int]) -> Layout {
  var lines: List<Text> = ["field 200 30", "flow-rate 60", "place gate g 0 29 200 1"]
  for i, people in counts {
    lines.append([
      "place crowd c{i.zero_pad(2)} {6 * i} 0 5 20",
      "place fence side{i} {6 * i + 5} 0 1 21",
      "place fence front{i} {6 * i + 1} 20 4 1",
      "people c{i.zero_pad(2)} {people}",
    ])
  }

  layout_of(lines.map(line => line[..]))
}

test "the slowest group has all the areas that tie for slowest, and no others" {
  expect time_to_clear(pens([7, 9, 8, 9])) == Time { seconds: 9, crowds: ["c01", "c03"] }
  expect time_to_clear(pens([1])) == Time { seconds: 1, crowds: ["c00"] }
  expect time_to_clear(pens(List.filled_by(32, i => 400 + i)))
    == Time { seconds: 431, crowds: ["c31"] }
}

test "groups are compared before their times are rounded" {
  var plan = pens([7, 9, 8])
  plan.apply(samples.change_of("flow-rate 1000"), "ann")
  expect time_to_clear(plan) == Time { seconds: 1, crowds: ["c01"] }
}

test "the most people that an area can hold leave by the narrowest gate, at the lowest rate" {
  plan = layout_of([
    "field 500 500",
    "flow-rate 1",
    "place gate g 0 0 1 1",
    "place crowd a 0 1 500 400",
    "place crowd b 0 401 500 99",
    "people a 1000000",
    "people b 247500",
  ])
  expect time_to_clear(plan) == Time { seconds: 1_247_500 * 60, crowds: ["a", "b"] }
}
