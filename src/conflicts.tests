import ./samples { change_of, plan_of }

// The name of the thing that the last line conflicts with.
fn culprit(lines: [Str], last: Str) -> Text {
  var plan = plan_of(lines)
  _ = plan.apply(change_of(last), "bo") catch refusal {
    return explain(plan.layout, change_of(last), "bo", refusal).conflict?.name else "nothing"
  }

  "accepted"
}

test "the culprit is the newest thing that matters, however far away it is" {
  lines: List<Str> = [
    "place gate east 99 10 1 6",
    "place crowd main 5 5 5 5",
    "place fence wall 50 1 1 58",
    "place stall north 50 0 1 1",
    "place stall bystander 49 58 1 1",
  ]
  expect culprit(lines, "place stall south 50 59 1 1") == "north"
  expect culprit(lines, "place fence alone 70 0 1 60") == "nothing"
  expect culprit(lines, "remove east") == "nothing"
  expect culprit(lines, "place stall clash 50 5 1 1") == "nothing"
}

test "a post isn't blamed for its own lane, but a crowd that's in the lane is" {
  lines: List<Str> = [
    "place gate east 99 10 1 6",
    "place crowd main 50 0 5 55",
    "place aid post 0 0 2 2",
  ]
  expect culprit(lines, "place stall s 50 58 2 2") == "main"
}
