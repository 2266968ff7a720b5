// The plans that the scenes begin from, as the requests that lay them out.

pub const crowd_with_one_gate: List<Str> = [
  "field 40 20",
  "place gate e 39 5 1 10",
  "place crowd a 2 2 10 6",
]

pub const crowd_with_three_gates: List<Str> = [
  "field 40 20",
  "place gate east 39 5 1 10",
  "place gate south 25 19 5 1",
  "place gate north 25 0 4 1",
  "place crowd a 2 5 10 6",
]

// A crowd, with a wall between it and the east exit. The wall has a gap of 2 m at each end.
pub const wall_with_two_gaps: List<Str> = [
  "field 20 10",
  "place gate east 19 2 1 6",
  "place crowd main 3 3 4 4",
  "place fence wall 10 2 1 6",
]

// A gap of 4 m lies between a crowd and a gate of 10 m.
pub const crowd_behind_a_gap: List<Str> = [
  "field 40 20",
  "place gate east 39 5 1 10",
  "place crowd a 2 0 10 10",
  "place fence n 20 0 1 8",
  "place fence s 20 12 1 8",
]

// The fence leaves 3 m to the south gate, one of which is a cell of the east gate.
pub const way_out_past_a_gate: List<Str> =
  crowd_with_one_gate + ["place gate s 30 19 5 1", "place fence w 0 10 37 1"]

// Two crowds share a gate of 10 m.
pub const crowds_sharing_a_gate: List<Str> = [
  "field 40 20",
  "place gate east 39 5 1 10",
  "place crowd a 2 0 10 10",
  "place crowd b 2 10 10 10",
]

// Two crowds and two gates of 8 m, with a gap of 16 m between them.
pub const crowds_sharing_a_gap: List<Str> = [
  "field 40 30",
  "place gate e 39 2 1 8",
  "place gate e2 39 20 1 8",
  "place fence n 20 0 1 7",
  "place fence s 20 23 1 7",
  "place crowd a 2 2 3 3",
  "place crowd b 2 22 3 3",
]

// Two crowds, with a gate of 10 m and one of 5 m.
pub const crowds_with_two_gates: List<Str> = [
  "field 40 20",
  "place gate east 39 5 1 10",
  "place gate north 25 0 5 1",
  "place crowd a 2 0 10 10",
  "place crowd b 2 10 10 10",
]

pub const counted_crowds: List<Str> = crowds_with_two_gates + ["people a 500", "people b 490"]

// What `counted_crowds` shows, once ann has laid it out.
pub const counted_crowds_times: List<Str> = [
  "clear 60 width 15 for a b",
  "bottleneck 5 at 25 0 5 1 north:ann",
  "bottleneck 10 at 39 5 1 10 east:ann",
  "clear-without east 180 width 5 for a b",
  "bottleneck 5 at 25 0 5 1 north:ann",
]
