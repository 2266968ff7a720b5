import tasks
import ./samples { change_of, layout_of, plan_of }

// The name of the thing that the last line conflicts with.
fn culprit(lines: [Str], last: Str) -> Text {
  var plan = plan_of(lines)
  _ = plan.apply(change_of(last), "bo") catch refusal {
    return explain(plan.layout, change_of(last), "bo", refusal).conflict?.name else "nothing"
  }

  "accepted"
}

test "the culprit is the newest thing that matters, however far away it is" {
  lines: List<Str> = [
    "place gate east 99 10 1 6",
    "place crowd main 5 5 5 5",
    "place fence wall 50 1 1 58",
    "place stall north 50 0 1 1",
    "place stall bystander 49 58 1 1",
  ]
  expect culprit(lines, "place stall south 50 59 1 1") == "north"
  expect culprit(lines, "place fence alone 70 0 1 60") == "nothing"
  expect culprit(lines, "remove east") == "nothing"
  expect culprit(lines, "place stall clash 50 5 1 1") == "nothing"
}

test "a thing that's put back where it was doesn't become one of the 16 that were moved last" {
  start: List<Str> = [
    "place gate east 99 10 1 6",
    "place crowd main 5 5 5 5",
    "place stall older 0 59 1 1",
    "place fence wall 50 1 1 59",
  ]
  stalls = List.filled_by(16, i => "place stall s{i} {2 * i} 30 1 1")
  (fifteen, closing) = (start + stalls[..15].map(it => it[..]), "place stall north 50 0 1 1")
  expect culprit(fifteen + ["move older 0 59"], closing) == "wall"
  expect culprit(fifteen + ["move older 1 59"], closing) == "nothing"
  expect culprit(fifteen + [stalls[15], "move wall 50 1"], closing) == "nothing"
}

test "a post isn't blamed for its own lane, but a crowd that's in the lane is" {
  lines: List<Str> = [
    "place gate east 99 10 1 6",
    "place crowd main 50 0 5 55",
    "place aid post 0 0 2 2",
  ]
  expect culprit(lines, "place stall s 50 58 2 2") == "main"
}

// Between one crowd and everything else lies a queue that bends at each of 2,000 obstacles.
fn zigzag() -> Layout {
  var rects: List<Text> = ["1 9 499 1"]
  for row in 0..8 {
    rects.push("{row % 2} {12 + 3 * row} 499 1")
    for i in 2..248 { rects.push("{2 * i} {10 + 3 * row + i % 2} 1 1") }
  }

  var lines: List<Text> = ["field 500 60", "place crowd band 0 0 5 5", "place aid post 400 45 2 2"]
  for i, rect in rects { lines.push("place {["stall", "fence"][i % 2]} o{i} {rect}") }
  for i in 0..31 {
    lines.append(["place gate g{i} {10 * i} 59 6 1", "place crowd c{i} {10 * i} 40 5 5"])
  }

  layout_of(lines.map(line => line[..]))
}

test "a refusal is soon explained, however winding the ways out are" {
  set_time_limit(120s)
  plan = zigzag()
  explanation = tasks.isolated(limits: tasks.Limits { cpu: :total(10s) }, () => {
    explain(plan, change_of("lane-width 10"), "bo", Refusal.blocks_lane("post"))
  })

  expect explanation.conflict is none
}

test "a blocked lane is named before overcrowding, and its culprit needn't cure both" {
  lines: List<Str> = [
    "place gate east 99 10 1 6",
    "place aid post 0 0 2 2",
    "place fence wall 50 0 1 56",
    "place crowd main 5 5 5 5",
    "people main 100",
  ]
  expect plan_of(lines + ["move main 50 58 2 2"]) fails Refusal.blocks_lane("post")
  expect culprit(lines, "move main 50 58 2 2") == "wall"
  expect culprit(lines, "move main 5 5 2 2") == "nothing"
}
