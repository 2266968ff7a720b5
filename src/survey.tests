// Compares each number that organizers are told with the plain model's, over many drawn changes.
import random
import ./clearing { Loss, Time }
import ./geometry { Spot }
import ./model {
  Item, Model, Origin, around, ends_of_group, first_lines, flood, model_of, most_files, organizers,
  plain_seconds, slowest_group, square,
}
import ./reading { lines_with }
import ./refusal { Refusal }
import ./samples { change_of, counted_plan, crowded_plan, plan_of }
import ./wording

// The crowd areas' spots and the gates' spots that this thing's way out runs between.
fn ends_of(plain: Model, item: Item) -> (List<Spot>, List<Spot>) {
  crowds = if item.kind == "crowd" { [item] } else { plain.all("crowd") }
  gates = if item.kind == "gate" { [item] } else { plain.all("gate") }
  (crowds.flat_map(it => it.spots()), gates.flat_map(it => it.spots()))
}

fn plain_width(plain: Model, item: Item) -> Int {
  (crowds, gates) = ends_of(plain, item)
  most_files(plain, [Origin { spots: crowds, max_files: crowds.size }], gates)
}

// With everyone leaving at once, and the area `short` given less than its whole need.
fn most_files_together(plain: Model, short: Text?) -> Int {
  origins = plain.items.filter_map((name, item) => {
    need = (try item.targets.get("flow") + plain.rate - 1) / plain.rate
    some(Origin { spots: item.spots(), max_files: if short == name { need - 1 } else { need } })
  })

  most_files(plain, origins, plain.all("gate").flat_map(it => it.spots()))
}

fn flow_target_words(plain: Model, name: Text, people: Int) -> Text {
  target = plain.items[name].targets.get("flow") else return ""
  if people < target { return " target {target} missed" }
  may_go_short = most_files_together(plain, name) == most_files_together(plain, none)
  if may_go_short { " target {target} missed-together" } else { " target {target} met" }
}

fn plain_widths(plain: Model) -> Map<Text, Int> {
  if plain.all("crowd").is_empty() { return Map() }
  measured = plain.items.filter((_, item) => item.kind == "crowd" or item.kind == "gate")
  Map.of_pairs(measured.map((name, item) => (name, plain_width(plain, item))))
}

fn plain_walk(plain: Model, crowd: Item) -> Int {
  steps = flood(plain.all("gate").flat_map(it => it.spots()), plain.passable(["gate", "crowd"]))
  crowd.spots().map(spot => steps[spot]).max() else panic("a crowd area has a spot")
}

fn walk_target_words(crowd: Item, walk: Int) -> Text {
  target = crowd.targets.get("walk") else return ""
  if walk > target { " target {target} missed" } else { " target {target} met" }
}

// The line for the slowest group, and then those of a real cross-section of its way out.
fn timing_lines_of(plain: Model, start: Str, bottleneck: Passage) -> List<Text> {
  group = slowest_group(plain) else panic("a plan with head counts has a slowest group")
  line = "{start} {plain_seconds(plain, group)} width {group.width} for {group.names.join(" ")}"
  expect bottleneck.width == group.width
  [line] + real_pinch_lines(plain, "bottleneck", bottleneck, ends_of_group(plain, group.names))
}

fn clearing_lines_of(plain: Model, survey: Survey) -> List<Text> {
  (gate, seconds) = plain.worst_loss() else return []
  clearance = survey.clearance else panic("a plan with head counts has a time")
  lines = timing_lines_of(plain, "clear", clearance.bottleneck)
  if seconds is none { return lines + ["clear-without {gate} never"] }
  lines
    + timing_lines_of(plain.without(gate), "clear-without {gate}", clearance.bottleneck_after_loss)
}

// The lines of the plan's settings and things but `narrowest`, and without the legs of its lanes.
fn plain_lines(plain: Model, widths: Map<Text, Int>) -> List<Text> {
  var lines: List<Text> = [
    "field {plain.width} {plain.height}",
    "lane-width {plain.lane}",
    "flow-rate {plain.rate}",
  ]
  if plain.limit is some(limit) { lines.push("clear-limit {limit}") }
  for name in plain.items.keys().sorted() {
    item = plain.items[name]
    rect = "{item.x} {item.y} {item.width} {item.height}"
    lines.push("thing {item.kind} {name} {rect} {item.organizer}")
    if item.people is some(count) { lines.push("people {name} {count}") }
    if widths.get(name) is some(width) {
      people = width * plain.rate
      lines.push("flow {name} {people} width {width}{flow_target_words(plain, name, people)}")
    }

    if item.kind == "crowd" {
      walk = plain_walk(plain, item)
      lines.push("walk {name} {walk}{walk_target_words(item, walk)}")
    }

    if item.kind == "aid" {
      lines.push("lane {name} {plain.shortest_lane(item) else -1}")
    }
  }

  lines
}

fn number(word: Str) -> Int { word.to_int() else panic("the plan has a word for a number") }

// The legs are on the road, and take a vehicle from the post to a gate in just that many metres.
fn expect_real_lane(plain: Model, post: Item, length: Int, legs: [Str]) {
  road = plain.passable(["gate"])
  var corners = Set<Spot>()
  for leg in legs {
    [x, y, width, height] = leg.split(',').map(number) else panic("a leg has four numbers")
    expect square((x, y), width, height).all(spot => road.has(spot))
    corners.extend(square((x, y), width - plain.lane + 1, height - plain.lane + 1))
  }

  reached = flood(corners.keys().filter(it => plain.is_beside(it, post)), corners)
  expect corners.size == length + 1
  expect reached.any((corner, steps) => steps == length and plain.is_in_a_gate(corner))
}

// The line of each opening names the obstacles that touch it and what it lies in, and together the
// openings are as wide as the way out, and leave no way around them.
fn real_pinch_lines(
  plain: Model,
  start: Str,
  passage: Passage,
  ends: (List<Spot>, List<Spot>),
) -> List<Text> {
  var lines = List<Text>(), open = plain.passable(["gate", "crowd"])
  for pinch in passage.pinches {
    (xs, ys) = (pinch.spots.map(it => it.0).sorted(), pinch.spots.map(it => it.1).sorted())
    box = "{xs[0]} {ys[0]} {xs[xs.size - 1] - xs[0] + 1} {ys[ys.size - 1] - ys[0] + 1}"
    near = pinch.spots.flat_map(((x, y)) => square((x - 1, y - 1), 3, 3))
    var line = "{start} {pinch.spots.size} at {box}"
    for other in plain.items.keys().sorted() {
      item = plain.items[other]
      is_ground = item.kind == "gate" or item.kind == "crowd"
      if item.spots().any(it => if is_ground { pinch.spots.has(it) } else { near.has(it) }) {
        line.add(" {other}:{item.organizer}")
      }
    }

    lines.push(line)
    for spot in pinch.spots { expect open.swap_remove(spot) }
  }

  (crowds, gates) = ends
  reached = flood(crowds, open)
  expect not gates.any(spot => reached.has(spot))
  expect passage.pinches.sum(pinch => pinch.spots.size) == passage.width
  lines
}

fn expect_plan_of(plain: Model, widths: Map<Text, Int>, survey: Survey) {
  text = wording.whole_plan(survey)
  shown = text.lines()
  var lines = List<Text>()
  for line in shown[1..shown.size - 1] {
    words = line.words().list()
    match words {
      ["lane", post, length, ..] => {
        expect_real_lane(plain, plain.items[post], number(length), words[3..])
        lines.push("lane {post} {length}")
      }
      ["narrowest", ..] => {}
      else => lines.push(line)
    }
  }

  expect lines == plain_lines(plain, widths) + clearing_lines_of(plain, survey)
  for name, passage in survey.passages {
    real = real_pinch_lines(plain, "narrowest {name}", passage, ends_of(plain, plain.items[name]))
    expect shown.filter(line => line.starts_with("narrowest {name} ")).join("\n") == real.join("\n")
  }
}

// Nobody narrows an exit without taking some of the gate, or some ground that people could walk on.
fn may_have_narrowed(before: Model, after: Model, name: Text) -> Bool {
  item = after.items[name]
  item.kind != "gate"
    or not Set.of(item.spots()).has_all(Set.of(before.items[name].spots()))
    or not after.passable(["gate", "crowd"]).has_all(before.passable(["gate", "crowd"]))
}

fn plain_opening(plain: Model, gate: Item) -> Int {
  outside = plain.passable(["gate", "crowd"]).difference(Set.of(gate.spots()))
  gate.spots().count(spot => around(spot).any(it => outside.has(it)))
}

fn plain_narrowed_gates(before: Model, after: Model, organizer: Str) -> List<Text> {
  var lines = List<Text>()
  for name in after.items.keys().sorted() {
    if after.items[name].kind != "gate" or not before.items.has(name) { continue }
    (was, now) =
      (plain_opening(before, before.items[name]), plain_opening(after, after.items[name]))
    if now < was {
      lines.push("narrowed-gate {name} from {was} to {now} by {organizer}")
    }
  }

  lines
}

// Between all the crowd areas together and all the gates.
fn plain_width_for_all(plain: Model) -> Int {
  (crowds, gates) = ends_of_group(plain, crowd_places(plain).keys())
  most_files(plain, [Origin { spots: crowds, max_files: crowds.size }], gates)
}

fn crowd_places(plain: Model) -> Map<Text, List<Spot>> {
  crowds = plain.items.filter((_, item) => item.kind == "crowd")
  Map.of_pairs(crowds.map((name, item) => (name, item.spots())))
}

fn plain_narrowed_all(before: Model, after: Model, organizer: Str) -> List<Text> {
  if after.all("crowd").size < 2 or crowd_places(after) != crowd_places(before) { return [] }
  (was, now) = (plain_width_for_all(before), plain_width_for_all(after))
  if now < was { ["narrowed-all from {was} to {now} by {organizer}"] } else { [] }
}

test "every flow, walk, lane, narrowest point and `narrowed` line is what the model finds" {
  set_time_limit(120s)
  var seen = Map<Text, Int>()
  for seed in 0..32 {
    var rng = random.new(u64(seed)), plain = Model {}, widths = Map<Text, Int>()
    var latest = of(plan_of(first_lines))
    for _ in 0..400 {
      var draft = copy plain, plan = copy latest.plan
      organizer = organizers[rng.below(3)]
      line = draft.change(edit rng, organizer)
      _ = plan.apply(change_of(line), organizer) catch _ { continue }

      next = latest.next(plan)
      expect (seed, line, wording.whole_plan(next)) == (seed, line, wording.whole_plan(of(plan)))
      new_widths = plain_widths(draft)
      expect_plan_of(draft, new_widths, next)

      var narrowed = List<Text>()
      for name, width in new_widths {
        if widths.get(name) is some(earlier)
            and earlier > width
            and may_have_narrowed(plain, draft, name) {
          narrowed.push("narrowed {name} from {earlier} to {width} by {organizer}")
        }
      }

      news = wording.change_news(latest, next) else panic("it's one change")
      told = lines_with(news, "narrowed")
      of_flows = told.filter(it => it.starts_with("narrowed "))
      expect (seed, line, of_flows.sorted()) == (seed, line, narrowed.sorted())
      of_gates = plain_narrowed_gates(plain, draft, organizer)
      of_all = plain_narrowed_all(plain, draft, organizer)
      expect (seed, line, told) == (seed, line, of_flows + of_all + of_gates)

      for word in news.words() { seen.increment(word) }
      (plain, widths, latest) = (draft, new_widths, next)
    }
  }

  // The changes are varied enough to bring up each of these often.
  for word in [
    "flow", "walk", "lane", "narrowest", "narrowed", "narrowed-gate", "met", "missed", "clear",
  ] {
    expect (word, min(seen.get(word) else 0, 100)) == (word, 100)
  }
}

// A change to one of `crowded_plan`'s plans.
fn drawn_line(edit rng: random.Rng, plan: Layout) -> Text {
  names = plan.things.keys()
  (name, corner) = (names[rng.below(names.size)], "{rng.below(14)} {rng.below(10)}")
  size = "{1 + rng.below(3)} {1 + rng.below(3)}"
  match rng.below(6) {
    0 => "remove {name}"
    1 => "move {name} {corner} {size}"
    2 => "field {13 + rng.below(3)} {9 + rng.below(3)}"
    3 => "place crowd new{plan.revision} {corner} {size}"
    else => "place stall new{plan.revision} {corner} {size}"
  }
}

test "whoever narrows everyone's way out is named, however many areas share it" {
  set_time_limit(120s)
  var named = Map<Text, Int>(), told_nothing_else = 0
  for seed in 0..200 {
    var rng = random.new(u64(seed)), latest = of(crowded_plan(seed))
    for _ in 0..12 {
      var plan = copy latest.plan
      line = drawn_line(edit rng, plan.layout)
      _ = plan.apply(change_of(line), "bo") catch _ { continue }

      next = of(plan)
      news = wording.change_news(latest, next) else panic("it's one change")
      told = lines_with(news, "narrowed-all ")
      expected = plain_narrowed_all(model_of(latest.layout()), model_of(plan.layout), "bo")
      expect (seed, line, told) == (seed, line, expected)
      if not told.is_empty() {
        named.increment(line.cut(' ').0)
        if not news.contains("\nnarrowed ") { told_nothing_else += 1 }
      }

      latest = next
    }
  }

  // Each of the commands narrows it, and sometimes no other line says so.
  expect named.size == 4 and told_nothing_else > 3
}

test "a flow target is met just when every fullest arrangement gives its area all that it needs" {
  set_time_limit(120s)
  var mixed_plans = 0
  for seed in 0..2000 {
    plan = crowded_plan(seed)
    plain = model_of(plan.layout)
    text = wording.whole_plan(of(plan))
    shown = lines_with(text, "flow ")
    expected = plain_lines(plain, plain_widths(plain)).filter(it => it.starts_with("flow "))
    expect (seed, shown) == (seed, expected)
    if text.contains(" met\n") and text.contains(" missed-together\n") { mixed_plans += 1 }
  }

  // It's hardest to get right where some areas are crowded out and others aren't.
  expect mixed_plans > 100
}

test "the times to clear are those of the slowest of all the groups, and the limit binds just there" {
  set_time_limit(120s)
  var parts = 0, stranded = 0, squeezed = 0
  for seed in 0..600 {
    plan = counted_plan(seed)
    (plain, survey) = (model_of(plan.layout), of(plan))
    text = wording.whole_plan(survey)
    shown = text.lines().filter(it => it.starts_with("clear") or it.starts_with("bottleneck "))
    expect (seed, shown.join("\n")) == (seed, clearing_lines_of(plain, survey).join("\n"))

    if plain.worst_loss() is some((gate, some(seconds))) {
      var limited = copy plan
      _ = limited.apply(change_of("clear-limit {seconds}"), "ann")
      _ = plan.rehearse(change_of("clear-limit {seconds}"), "ann", survey)
      if seconds > 1 {
        group = slowest_group(plain.without(gate)) else panic("someone is counted")
        loss = Loss.delays(gate, Time { seconds, crowds: group.names.map(name => Name(name)) })
        tighter = change_of("clear-limit {seconds - 1}")
        expect limited.apply(tighter, "ann") fails Refusal.too_slow(loss)
        expect plan.rehearse(tighter, "ann", survey) fails Refusal.too_slow(loss)
      }
    }

    clearance = survey.clearance else continue
    counted = plain.items.count((_, item) => item.people is not none)
    if 1 < clearance.time.crowds.size < counted { parts += 1 }
    if clearance.worst_loss is :delays(lost, _) {
      if clearance.bottleneck_after_loss.pinches.any(it => it.between.has(lost)) { squeezed += 1 }
    } else if plain.all("gate").size > 1 {
      stranded += 1
    }
  }

  // The lost gate often stands in the way to another, or blocks it altogether.
  expect squeezed > 10 and stranded > 10

  // It's hardest to get right where the slowest group is neither one area nor all of them.
  expect parts > 30
}
