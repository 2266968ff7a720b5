// A slow, plain model of the rules, written from the spec. It shares no code with the server, and
// shows that a change is refused only when it has to be.
import random
import ./safety { SafeLayout }
import ./samples { change_of }

const width = 9
const height = 7

data Item { kind: Text, x: Int, y: Int, width: Int, height: Int }
data Model { items: Map<Text, Item> = Map(), lane: Int = 2 }
type Spot = (Int, Int)

fn square(corner: Spot, across: Int, down: Int) -> List<Spot> {
  List.filled_by(across * down, i => (corner.0 + i % across, corner.1 + i / across))
}

fn Item.spots(self) -> List<Spot> { square((@x, @y), @width, @height) }

fn around(spot: Spot) -> List<Spot> {
  (x, y) = spot
  [(x - 1, y), (x + 1, y), (x, y - 1), (x, y + 1)]
}

fn is_inside(spot: Spot) -> Bool { 0 <= spot.0 < width and 0 <= spot.1 < height }

fn Model.all(self, kind: Str) -> List<Item> { @items.values().filter(item => item.kind == kind) }

// The spots that are bare, or hold one of `open_kinds`.
fn Model.passable(self, open_kinds: [Str]) -> Set<Spot> {
  taken =
    Set.of(@items.values().filter(item => not open_kinds.has(item.kind)).flat_map(it => it.spots()))
  Set.of(square((0, 0), width, height).filter(spot => not taken.has(spot)))
}

fn flood(starts: [Spot], allowed: Set<Spot>) -> List<Spot> {
  var found = starts.filter(spot => allowed.has(spot)), done = 0
  while done < found.size {
    for next in around(found[done]) {
      if allowed.has(next) { found.push_unique(next) }
    }

    done += 1
  }

  found
}

// The ways across a gate that are as wide as a lane, or none if it isn't on an edge.
fn Item.openings(self, lane: Int) -> List<List<Spot>>? {
  spots = @spots()
  is_on_edge = spots.all(it => it.0 == 0)
    or spots.all(it => it.0 == width - 1)
    or spots.all(it => it.1 == 0)
    or spots.all(it => it.1 == height - 1)
  if not is_on_edge { return none }
  List.filled_by(max(spots.size - lane + 1, 0), i => copy spots[i..i + lane])
}

fn Model.verdict(self) -> Text {
  spots = @items.values().flat_map(item => item.spots())
  gates = @all("gate")
  if not spots.all(is_inside) or Set.of(spots).size < spots.size { return "misplaced" }
  if gates.any(gate => gate.openings(1) is none) { return "misplaced" }

  for crowd in @all("crowd") {
    reached = flood(crowd.spots(), @passable(["gate", "crowd"]))
    if gates.is_empty() or gates.any(gate => not reached.has((gate.x, gate.y))) { return "cut off" }
  }

  road = @passable(["gate"])
  corners = Set.of(road.keys().filter(it => square(it, @lane, @lane).all(spot => road.has(spot))))
  openings = gates.flat_map(gate => gate.openings(@lane) else [])
  for post in @all("aid") {
    doorstep = post.spots().flat_map(around)
    starts = corners.keys().filter(it => square(it, @lane, @lane).any(spot => doorstep.has(spot)))
    gets_out = flood(starts, corners).any(corner => {
      vehicle = square(corner, @lane, @lane)
      openings.any(opening => opening.all(spot => vehicle.has(spot)))
    })

    if not gets_out { return "blocked" }
  }

  "accepted"
}

const kinds: List<Text> = [
  "gate", "gate", "crowd", "crowd", "aid", "fence", "fence", "fence", "stall",
]

// Makes a random change to the model, and returns the command for it.
fn Model.change(edit self, edit rng: random.Rng) -> Text {
  if rng.below(12) == 0 {
    @lane = 1 + rng.below(3)
    return "lane-width {@lane}"
  }

  slot = rng.below(kinds.size)
  (name, kind) = ("n{slot}", kinds[slot])
  if @items.has(name) and rng.below(8) == 0 {
    @items.swap_remove(name)
    return "remove {name}"
  }

  var item = Item {
    kind,
    x: rng.below(width),
    y: rng.below(height),
    width: 1 + rng.below(2),
    height: 1 + rng.below(2),
  }

  if kind == "gate" or kind == "fence" {
    length = 1 + rng.below(5)
    (item.width, item.height) = if rng.below(2) == 0 { (length, 1) } else { (1, length) }
  }

  command = if @items.has(name) { "move" } else { "place {kind}" }
  @items[name] = item
  "{command} {name} {item.x} {item.y} {item.width} {item.height}"
}

test "the server accepts exactly the changes that the model does" {
  var tally = Map<Text, Int>()
  for seed in 0..20 {
    var rng = random.new(u64(seed)), model = Model {}, plan = SafeLayout()
    for line in ["field {width} {height}", "lane-width 2"] {
      _ = plan.apply(change_of(line), "ann")
    }

    for _ in 0..300 {
      var draft = copy model
      line = draft.change(edit rng)
      verdict = try_change(edit plan, line)
      expect (seed, line, verdict) == (seed, line, draft.verdict())
      if verdict == "accepted" { model = draft }
      tally.increment(verdict)
    }

    stored = plan.layout.things.map(
      (name, it) => "{name} {it.rect.x} {it.rect.y} {it.rect.width} {it.rect.height}"
    )
    expect stored.sorted()
      == model.items.map((name, it) => "{name} {it.x} {it.y} {it.width} {it.height}").sorted()
  }

  // The changes are varied enough to meet each verdict often.
  expect tally.size == 4 and tally.all((_, count) => count > 100)
}

fn try_change(edit plan: SafeLayout, line: Str) -> Text {
  _ = plan.apply(change_of(line), "ann") catch refusal {
    return match refusal {
      :outside(_) | :off_edge(_) | :overlaps(_) => "misplaced"
      :no_exit(_) | :cuts_off(_, _) => "cut off"
      :blocks_lane(_) => "blocked"
      else => "unexpected"
    }
  }

  "accepted"
}
