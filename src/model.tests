// A slow, plain model of the rules, written from the spec. It shares no code with the server, and
// shows that a change does what was asked, and is refused only when it has to be.
import graph
import random
import ./geometry { Rect }
import ./layout { Layout }
import ./safety { SafeLayout }
import ./samples { change_of, plan_of }
import ./things { Name }
import ./wording

pub data Item {
  kind: Text,
  x: Int,
  y: Int,
  width: Int,
  height: Int,
  organizer: Text,
  targets: Map<Text, Int> = Map(),  // "flow" and "walk"
  people: Int? = none,
}

pub data Model {
  items: Map<Text, Item> = Map(),
  width: Int = 9,
  height: Int = 7,
  lane: Int = 2,
  rate: Int = 66,
  limit: Int? = none,
}

// These bring a new plan to where a model starts.
pub const first_lines: List<Str> = ["field 9 7", "lane-width 2"]

pub type Spot = (Int, Int)

pub fn square(corner: Spot, across: Int, down: Int) -> List<Spot> {
  List.filled_by(across * down, i => (corner.0 + i % across, corner.1 + i / across))
}

pub fn Item.spots(self) -> List<Spot> { square((@x, @y), @width, @height) }

pub fn around(spot: Spot) -> List<Spot> {
  (x, y) = spot
  [(x - 1, y), (x + 1, y), (x, y - 1), (x, y + 1)]
}

fn Model.is_inside(self, spot: Spot) -> Bool { 0 <= spot.0 < @width and 0 <= spot.1 < @height }

pub fn Model.all(self, kind: Str) -> List<Item> {
  @items.values().filter(item => item.kind == kind)
}

// The spots that are bare, or hold one of `open_kinds`.
pub fn Model.passable(self, open_kinds: [Str]) -> Set<Spot> {
  taken =
    Set.of(@items.values().filter(item => not open_kinds.has(item.kind)).flat_map(it => it.spots()))
  Set.of(square((0, 0), @width, @height).filter(spot => not taken.has(spot)))
}

// How many steps it takes to each allowed spot that can be reached.
pub fn flood(starts: [Spot], allowed: Set<Spot>) -> Map<Spot, Int> {
  var found = Map<Spot, Int>(), latest = copy starts, steps = 0
  while not latest.is_empty() {
    fresh = Set.of(latest.filter(spot => allowed.has(spot) and not found.has(spot))).keys()
    for spot in fresh { found[spot] = steps }
    latest = fresh.flat_map(around)
    steps += 1
  }

  found
}

// The ways across a gate that are as wide as a lane, or none if it isn't on an edge.
fn Model.openings(self, gate: Item) -> List<List<Spot>>? {
  spots = gate.spots()
  is_on_edge = spots.all(it => it.0 == 0)
    or spots.all(it => it.0 == @width - 1)
    or spots.all(it => it.1 == 0)
    or spots.all(it => it.1 == @height - 1)
  if not is_on_edge { return none }
  List.filled_by(max(spots.size - @lane + 1, 0), i => copy spots[i..i + @lane])
}

pub fn Model.verdict(self) -> Text {
  spots = @items.values().flat_map(item => item.spots())
  gates = @all("gate")
  if not spots.all(spot => @is_inside(spot)) or Set.of(spots).size < spots.size {
    return "misplaced"
  }

  if gates.any(gate => @openings(gate) is none) { return "misplaced" }

  for crowd in @all("crowd") {
    reached = flood(crowd.spots(), @passable(["gate", "crowd"]))
    if gates.is_empty() or gates.any(gate => not reached.has((gate.x, gate.y))) { return "cut off" }
  }

  if @all("aid").any(post => @shortest_lane(post) is none) { return "blocked" }
  if @all("crowd").any(it => (it.people else 0) > 5 * it.spots().size) { return "overcrowded" }
  if @limit is some(limit) and @worst_loss() is some((gate, seconds)) {
    most = seconds else return "too-slow {gate} never"
    if most > limit { return "too-slow {gate} {most}" }
  }

  "accepted"
}

// A vehicle is known by its north-west corner.
pub fn Model.is_beside(self, corner: Spot, post: Item) -> Bool {
  doorstep = post.spots().flat_map(around)
  square(corner, @lane, @lane).any(spot => doorstep.has(spot))
}

pub fn Model.is_in_a_gate(self, corner: Spot) -> Bool {
  vehicle = square(corner, @lane, @lane)
  openings = @all("gate").flat_map(gate => @openings(gate) else [])
  openings.any(opening => opening.all(spot => vehicle.has(spot)))
}

pub fn Model.shortest_lane(self, post: Item) -> Int? {
  road = @passable(["gate"])
  corners = road.keys().filter(it => square(it, @lane, @lane).all(spot => road.has(spot)))
  reached = flood(corners.filter(it => @is_beside(it, post)), Set.of(corners))
  reached.keys().filter(corner => @is_in_a_gate(corner)).map(corner => reached[corner]).min()
}

// Where some files may begin, and how many of them there may be.
pub data Origin { spots: List<Spot>, max_files: Int }

// By the library's maximum flow. Each spot is two nodes, with room for one between them.
pub fn most_files(plain: Model, origins: [Origin], gates: [Spot]) -> Int {
  open = plain.passable(["gate", "crowd"])
  entries = Map.of(open.keys(), ((x, y)) => ((x, y), 2 + 2 * (y * plain.width + x)))
  first_origin = 2 + 2 * plain.width * plain.height
  var edges = List.filled_by(origins.size, i => (0, first_origin + i))
  for i, origin in origins {
    edges.append(origin.spots.map(it => (first_origin + i, entries[it])))
  }

  edges.append(gates.map(it => (entries[it] + 1, 1)))
  for spot, entry in entries {
    edges.push((entry, entry + 1))
    edges.append(around(spot).filter(it => open.has(it)).map(it => (entry + 1, entries[it])))
  }

  network =
    graph.Network.from_edges(first_origin + origins.size, edges) else panic("an edge has no node")
  var room = origins.map(it => u32(it.max_files))
  room.grow_to(edges.size, 1)
  network.max_flow(0, 1, room).total
}

// A group of areas with head counts, in order of name.
pub data Group { names: List<Text>, people: Int, width: Int }

// Measures every group. Returns none if no area has a head count.
pub fn slowest_group(plain: Model) -> Group? {
  var groups: List<List<Text>> = [[]], slowest: Group? = none
  for name in plain.items.keys().sorted().filter(it => plain.items[it].people is not none) {
    groups = groups + groups.map(group => group + [name])
  }

  for names in groups[1..].sorted_by(group => group.size) {
    (spots, gates) = ends_of_group(plain, names)
    width = most_files(plain, [Origin { spots, max_files: spots.size }], gates)
    people = names.sum(name => plain.items[name].people else 0)
    if not (slowest is some(other) and people * other.width < other.people * width) {
      slowest = Group { names, people, width }
    }
  }

  slowest
}

pub fn ends_of_group(plain: Model, names: [Text]) -> (List<Spot>, List<Spot>) {
  (names.flat_map(it => plain.items[it].spots()), plain.all("gate").flat_map(it => it.spots()))
}

pub fn plain_seconds(plain: Model, group: Group) -> Int {
  per_minute = group.width * plain.rate
  (group.people * 60 + per_minute - 1) / per_minute
}

// A lost gate counts as a fence would.
pub fn Model.without(self, gate: Text) -> Model {
  var rest = copy self
  rest.items[gate].kind = "fence"
  rest
}

// The gate whose loss gives the most seconds, and those, which are none for never. Returns none if
// no area has a head count.
pub fn Model.worst_loss(self) -> (Text, Int?)? {
  var worst: (Text, Int?)? = none
  for gate in @items.keys().sorted().filter(it => @items[it].kind == "gate") {
    group = try slowest_group(@without(gate))
    if group.width == 0 { return (gate, none) }
    seconds = plain_seconds(self, group)
    if not (worst is some((_, some(most))) and seconds <= most) { worst = (gate, seconds) }
  }

  worst
}

const kinds: List<Text> = [
  "gate", "gate", "crowd", "crowd", "aid", "fence", "fence", "fence", "stall",
]

// Makes a random change to the model, and returns the command for it.
pub fn Model.change(edit self, edit rng: random.Rng, organizer: Str) -> Text {
  if rng.below(6) == 0 { return @change_setting(edit rng, organizer) }

  slot = rng.below(kinds.size)
  (name, kind) = ("n{slot}", kinds[slot])
  (x, y) = (rng.below(@width), rng.below(@height))
  var size = (1 + rng.below(2), 1 + rng.below(2))
  if kind == "gate" or kind == "fence" {
    length = 1 + rng.below(5)
    size = if rng.below(2) == 0 { (length, 1) } else { (1, length) }
  }

  (width, height) = size
  if not @items.has(name) {
    @items[name] = Item { kind, x, y, width, height, organizer }
    return "place {kind} {name} {x} {y} {width} {height}"
  }

  if kind == "crowd" and rng.below(3) == 0 { return @items[name].change_target(edit rng, name) }
  if kind == "crowd" and rng.below(3) == 0 { return @items[name].change_people(edit rng, name) }
  match rng.below(8) {
    0 => {
      @items.swap_remove(name)
      "remove {name}"
    }
    1 | 2 => {
      @put(name, Item { ..@items[name], x, y }, organizer)
      "move {name} {x} {y}"
    }
    else => {
      @put(name, Item { ..@items[name], x, y, width, height }, organizer)
      "move {name} {x} {y} {width} {height}"
    }
  }
}

// An item bears the name of whoever last put it on different spots.
fn Model.put(edit self, name: Text, item: Item, organizer: Str) {
  if item.spots() != @items[name].spots() { @items[name] = Item { ..item, organizer } }
}

fn Model.change_setting(edit self, edit rng: random.Rng, organizer: Str) -> Text {
  match rng.below(7) {
    0 | 1 => {
      @lane = 1 + rng.below(3)
      "lane-width {@lane}"
    }
    2 => {
      @rate = 1 + rng.below(4)
      "flow-rate {@rate}"
    }
    3 | 4 => {
      seconds = 20 * rng.below(8)
      @limit = if seconds == 0 { none } else { seconds }
      "clear-limit {if seconds == 0 { "none" } else { "{seconds}" }}"
    }
    else => {
      sides = rng.below(3)  // the width, the height or both
      width = if sides == 1 { @width } else { 7 + rng.below(4) }
      height = if sides == 0 { @height } else { 5 + rng.below(4) }
      @resize(width, height, organizer)
      "field {width} {height}"
    }
  }
}

fn Model.resize(edit self, width: Int, height: Int, organizer: Str) {
  for name in @items.keys() {
    if @items[name].kind != "gate" { continue }
    var gate = copy @items[name]
    spots = gate.spots()
    if spots.all(it => it.0 == @width - 1) { gate.x = width - 1 }
    if spots.all(it => it.1 == @height - 1) { gate.y = height - 1 }
    @put(name, gate, organizer)
  }

  @width = width
  @height = height
}

fn Item.change_target(edit self, edit rng: random.Rng, name: Str) -> Text {
  measure = if rng.below(2) == 0 { "flow" } else { "walk" }
  value = rng.below(9)
  if value == 0 { @targets.swap_remove(measure) } else { @targets[measure] = value }
  "target {name} {measure} {if value == 0 { "none" } else { "{value}" }}"
}

fn Item.change_people(edit self, edit rng: random.Rng, name: Str) -> Text {
  count = rng.below(17)
  @people = if count == 0 { none } else { count }
  "people {name} {if count == 0 { "none" } else { "{count}" }}"
}

pub fn model_of(layout: Layout) -> Model {
  items = layout.things.map((name, thing) => {
    var targets = Map<Text, Int>()
    if thing.min_flow is some(least) { targets["flow"] = least }
    if thing.max_walk is some(most) { targets["walk"] = most }
    Rect { x, y, width, height } = thing.rect
    organizer = thing.placed.organizer
    people = thing.people.map(count => Int(count))
    ("{name}", Item { kind: thing.kind.name, x, y, width, height, organizer, targets, people })
  })

  Model {
    items: Map.of_pairs(items),
    width: layout.field.width,
    height: layout.field.height,
    lane: layout.lane_width,
    rate: layout.flow_rate,
    limit: layout.clear_limit.map(limit => Int(limit)),
  }
}

pub const organizers: List<Name> = ["ann", "bo", "cy"]

test "the server accepts exactly the changes that the model does, and makes them as it does" {
  set_time_limit(120s)
  var verdicts = Map<Text, Int>(), accepted = Map<Text, Int>()
  for seed in 0..60 {
    var rng = random.new(u64(seed)), model = Model {}, plan = plan_of(first_lines)
    for _ in 0..400 {
      var draft = copy model
      organizer = organizers[rng.below(3)]
      line = draft.change(edit rng, organizer)
      verdict = try_change(edit plan, line, organizer)
      expect (seed, line, verdict) == (seed, line, draft.verdict())
      verdicts.increment(if verdict.ends_with("never") { "never" } else { verdict.cut(' ').0 })
      if verdict == "accepted" {
        model = draft
        accepted.increment(line.cut(' ').0)
      }

      expect (seed, line, model_of(plan.layout)) == (seed, line, model)
    }
  }

  // The changes are varied enough to meet each verdict often, and to have each command accepted.
  expect verdicts.size == 7 and verdicts.all((_, count) => count > 100)
  expect accepted.size == 9 and accepted.all((_, count) => count > 100)
}

fn try_change(edit plan: SafeLayout, line: Str, organizer: Name) -> Text {
  _ = plan.apply(change_of(line), organizer) catch refusal {
    return match refusal {
      :outside(_) | :off_edge(_) | :overlaps(_) => "misplaced"
      :no_exit(_) | :cuts_off(_, _) => "cut off"
      :blocks_lane(_) => "blocked"
      :overcrowded(_) => "overcrowded"
      :too_slow(_) => wording.refusal_words(refusal)
      else => "unexpected"
    }
  }

  "accepted"
}
