import ./samples { change_of, layout_of, plan_of }

// A crowd, with a wall between it and the east exit. The wall has a gap at each end.
const two_gaps: List<Text> = [
  "field 20 10",
  "place gate west 0 3 1 4",
  "place gate east 19 3 1 4",
  "place crowd main 3 3 4 4",
  "place fence wall 10 1 1 8",
]

fn two_gaps_with(lines: [Str]) -> Layout { layout_of(two_gaps.map(line => line[..]) + lines) }

test "either gap may be closed, but not both, even though the other exit stays open" {
  (north, south) = ("place stall n 10 0 1 1", "place stall s 10 9 1 1")
  check_layout(two_gaps_with([north]))
  check_layout(two_gaps_with([south]))
  expect check_layout(two_gaps_with([north, south])) fails Refusal.cuts_off("east", "main")
}

test "nobody squeezes between corners that touch" {
  corners = two_gaps_with(["place stall n 11 0 1 1", "place stall s 9 9 1 1"])
  expect check_layout(corners) fails Refusal.cuts_off("east", "main")
}

test "no crowd can be fenced in" {
  penned =
    two_gaps_with(["place crowd vip 18 0 2 1", "place fence a 17 0 1 2", "place fence b 18 1 2 1"])
  expect check_layout(penned) fails Refusal.cuts_off("east", "vip")
}

test "the last exit stays while there's a crowd" {
  check_layout(two_gaps_with(["remove east"]))
  expect check_layout(two_gaps_with(["remove east", "remove west"])) fails Refusal.no_exit("main")
  check_layout(two_gaps_with(["remove east", "remove west", "remove main"]))
}

fn rect(x: Int, y: Int, width: Int, height: Int) -> Rect { Rect { x, y, width, height } }

test "the check rejects a tour that crosses a fence, jumps, leaves the field or misses a gate" {
  plan = two_gaps_with([])
  (west, north, east) = (rect(0, 0, 4, 4), rect(0, 0, 20, 1), rect(19, 0, 1, 4))
  expect passes_as_tour(plan, [west, north, east])
  expect not passes_as_tour(plan, [rect(0, 3, 20, 1)])
  expect not passes_as_tour(plan, [west, east])
  expect not passes_as_tour(plan, [west, rect(0, 0, 21, 1), east])
  expect not passes_as_tour(plan, [west, north])
}

// A post in the west, a gate in the east, and a wall that leaves 6 m open in the south.
fn post_with(lines: [Str]) -> Layout {
  start: List<Str> = [
    "field 30 20",
    "place gate east 29 2 1 4",
    "place aid post 0 0 3 3",
    "place fence wall 15 0 1 14",
  ]
  layout_of(start + lines)
}

test "a lane may be narrowed to the required width, and no further" {
  check_layout(post_with(["place stall s 15 14 1 2"]))
  expect check_layout(post_with(["place stall s 15 14 1 3"])) fails Refusal.blocks_lane("post")
  check_layout(post_with(["place stall s 15 14 1 3", "lane-width 3"]))
}

test "a lane doesn't run through a crowd" {
  expect check_layout(post_with(["place crowd c 15 14 1 3"])) fails Refusal.blocks_lane("post")
}

test "a lane needs one gate that's wide enough, and two side by side won't do" {
  expect check_layout(post_with(["lane-width 5"])) fails Refusal.blocks_lane("post")
  pair = post_with(["move east 29 2 1 3", "place gate next 29 5 1 3"])
  expect check_layout(pair) fails Refusal.blocks_lane("post")
  expect check_layout(post_with(["remove east"])) fails Refusal.blocks_lane("post")
}

test "a lane that reaches only a post's corner doesn't serve it" {
  boxed = post_with(["place fence a 3 0 1 3", "place fence b 0 3 3 1"])
  expect check_layout(boxed) fails Refusal.blocks_lane("post")
}

test "the check rejects a lane that's narrow, blocked, kinked or short" {
  plan = post_with([])
  post = plan.things["post"].rect
  (down, across, up) = (rect(3, 0, 4, 18), rect(3, 14, 27, 4), rect(26, 2, 4, 16))
  expect passes_as_lane(plan, post, [down, across, up])
  expect not passes_as_lane(plan, post, [down, rect(3, 14, 27, 3), up])
  expect not passes_as_lane(plan, post, [down, rect(3, 13, 27, 4), up])
  expect not passes_as_lane(plan, post, [down, rect(4, 14, 26, 4), up])
  expect not passes_as_lane(plan, post, [rect(4, 0, 4, 18), across, up])
  expect not passes_as_lane(plan, post, [down, across, rect(26, 3, 4, 15)])
  expect not passes_as_lane(plan, post, [])
}

test "a rehearsal doesn't let a change in after the plan has moved on" {
  var plan = plan_of(two_gaps.map(line => line[..]))
  (north, south) = (change_of("place stall n 10 0 1 1"), change_of("place stall s 10 9 1 1"))
  latest = survey.of(plan)
  (anns, bos) = (plan.rehearse(north, "ann", latest), plan.rehearse(south, "bo", latest))
  expect plan.apply(north, "ann", anns) == 6
  expect plan.apply(south, "bo", bos) fails Refusal.cuts_off("east", "main")
}

test "a rehearsal doesn't go by the times of a survey that's out of date" {
  var plan = plan_of(two_gaps.map(line => line[..]) + ["people main 66"])
  stale = survey.of(plan)
  _ = plan.rehearse(change_of("clear-limit 30"), "ann", stale)
  _ = plan.apply(change_of(each("flow-rate 33", "place stall n 10 0 1 1")), "bo")
  loss = Loss.delays("west", clearing.Time { seconds: 60, crowds: ["main"] })
  expect plan.rehearse(change_of("clear-limit 30"), "ann", stale) fails Refusal.too_slow(loss)
}
