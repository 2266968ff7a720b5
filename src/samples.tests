// Builds layouts for tests from the protocol's own commands.
import random
import ./layout { Change, Layout }
import ./protocol
import ./safety { SafeLayout }
import ./survey { Survey }

pub fn change_of(line: Str) -> Change {
  request = protocol.parse(line) catch _ { panic("a test has a bad line") }
  :change(change) = request else panic("a test's line isn't a change")
  change
}

pub fn layout_of(lines: [Str]) -> Layout {
  var built = Layout()
  for line in lines { built.apply(change_of(line), "ann") }
  built
}

pub fn plan_of(lines: [Str]) -> SafeLayout {
  var plan = SafeLayout()
  for line in lines { _ = plan.apply(change_of(line), "ann") }
  plan
}

pub fn survey_of(lines: [Str]) -> Survey { survey.of(plan_of(lines)) }

// A small field with three gates, up to two crowds and many stalls. It may not be safe.
pub fn cluttered(seed: u32) -> Layout {
  var rng = random.new(u64(seed)), plan = layout_of(["field 24 18"])
  gates = ["0 {rng.below(9)} 1 9", "{rng.below(12)} 17 12 1", "23 0 1 {1 + rng.below(17)}"]
  var lines = List.filled_by(3, i => "place gate g{i} {gates[i]}")
  for i in 0..2 + rng.below(70) {
    (kind, side) = if i < 2 { ("crowd", 8) } else { ("stall", 3) }
    lines.push(
      "place {kind} n{i} {rng.below(24)} {rng.below(18)} {1 + rng.below(side)} {1 + rng.below(side)}"
    )
  }

  // Some don't fit.
  for line in lines {
    plan.apply(change_of(line), "ann") catch _ {}
  }

  plan
}

// Many crowd areas compete for a few gates, among fences.
pub fn crowded_plan(seed: Int) -> SafeLayout {
  var rng = random.new(u64(seed))
  var lines: List<Text> = [
    "field 14 10",
    "flow-rate 3",
    "place gate west 0 {rng.below(3)} 1 {1 + rng.below(7)}",
    "place gate east 13 {rng.below(3)} 1 {1 + rng.below(7)}",
    "place gate south {rng.below(14)} 9 {1 + rng.below(9)} 1",
  ]
  for i in 0..10 {
    size = "{1 + rng.below(4)} {1 + rng.below(4)}"
    lines.push("place crowd c{i} {rng.below(14)} {rng.below(10)} {size}")
    if rng.below(5) > 0 { lines.push("target c{i} flow {1 + rng.below(8)}") }
  }

  for i in 0..rng.below(60) {
    size = if i % 2 == 0 { "1 {1 + rng.below(6)}" } else { "{1 + rng.below(6)} 1" }
    lines.push("place fence f{i} {rng.below(14)} {rng.below(10)} {size}")
  }

  // Some are refused.
  var plan = SafeLayout()
  for line in lines {
    _ = plan.apply(change_of(line), "ann") catch _ { continue }
  }

  plan
}

// The same, with head counts for most areas. They're small, so that groups often tie.
pub fn counted_plan(seed: Int) -> SafeLayout {
  var rng = random.new(u64(seed)), plan = crowded_plan(seed)
  _ = plan.apply(change_of("flow-rate {[3, 66, 1000][seed % 3]}"), "ann")
  for (name, crowd) in plan.layout.all_of(:crowd) {
    most = min(5 * crowd.rect.width * crowd.rect.height, [4, 12, 80][rng.below(3)])
    if rng.below(6) > 0 {
      _ = plan.apply(change_of("people {name} {1 + rng.below(most)}"), "ann")
    }
  }

  plan
}
