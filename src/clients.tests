// A client for tests. It keeps its own copy of the plan from the news, by README.md's rules alone.
import random
import ./reading { word }

// `header` is the first line, and `body` is the rest, without the `end`.
pub data Block { header: Text, body: List<Text> = [] }

pub data View {
  revision: Int = -1,
  settings: Map<Text, Text> = Map(),
  things: Map<Text, List<Text>> = Map(),  // each one's lines
  times: List<Text> = [],
  outlines: Map<Text, Text> = Map(),  // by the drag's id, as are the previews
  previews: Map<Text, Block> = Map(),
}

pub data Client {
  view: View = View {},
  news: List<Text> = [],  // every line but the replies and the whole plans
  changes: List<Block> = [],
  replies: List<Text> = [],
  block: Block? = none,  // the one that's being read
}

pub fn Client.hear(edit self, text: Str) {
  for line in text.lines() {
    first = word(line, 0)
    if first is "ok" | "error" {
      expect @block is none
      @replies.push(line)
      continue
    }

    if first is "plan" | "change" | "preview" {
      expect @block is none
      @block = Block { header: line }
    } else if edit @block is some(open) {
      if first != "end" { open.body.push(line) }
    } else {
      @view.follow_line(line)
    }

    if not (@block is some(open) and open.header.starts_with("plan")) { @news.push(line) }
    if first == "end" and @block.take() is some(whole) {
      @view.follow_block(whole)
      if whole.header.starts_with("change") { @changes.push(whole) }
    }
  }
}

fn View.follow_line(edit self, line: Str) {
  id = word(line, 1)
  match word(line, 0) {
    "outline" => @outlines[id] = line
    "outline-gone" => {
      expect @outlines.swap_remove(id) is not none
      @previews.swap_remove(id)
    }
    else => expect line.starts_with("refused ")
  }
}

fn View.follow_block(edit self, block: Block) {
  (kind, number) = (word(block.header, 0), word(block.header, 1))
  if kind == "preview" {
    expect @outlines.has(number) and word(block.header, 2) == "{@revision}"
    @previews[number] = block
    return
  }

  if kind == "plan" {
    self = View { revision: number.to_int() else panic("a plan has a revision") }
  } else {
    @revision += 1
    expect number == "{@revision}"
    @previews.clear()
  }

  for line in block.body {
    (first, name) = (word(line, 0), word(line, 1))
    match first {
      "field" | "lane-width" | "flow-rate" => @settings[first] = line
      "clear-limit" => if name == "none" {
        @settings.swap_remove(first)
      } else {
        @settings[first] = line
      }
      "thing" => @things[word(line, 2)] = [line]
      "people" | "flow" | "walk" | "narrowest" | "lane" => @things[name].push(line)
      "clear" => @times = if name == "none" { [] } else { [line] }
      "clear-without" | "bottleneck" => @times.push(line)
      "removed" => expect @things.swap_remove(name) is not none
      else => expect first is "narrowed" | "narrowed-all" | "narrowed-gate"
    }
  }
}

// ## Drawn commands

// A small field, where most changes make a difference to a way out or a lane.
pub const opening_lines: List<Str> = [
  "field 12 8",
  "lane-width 2",
  "place gate east 11 2 1 4",
  "place crowd main 1 3 3 3",
  "place aid post 0 0 1 1",
  "place fence wall 7 2 1 5",
  "place gate north 9 0 1 1",
  "people main 10",
]

// There are so few that organizers often pick the same one.
const names: List<Str> = ["a", "b", "c", "main", "main", "post", "wall"]
const kinds: List<Str> = ["stall", "stall", "fence", "stage", "aid", "crowd", "gate"]

fn pick(edit rng: random.Rng, choices: [Str]) -> Text { choices[rng.below(choices.size)] }

fn drawn_placement(edit rng: random.Rng, view: View) -> Text {
  name = pick(edit rng, names)
  kind = if name == "main" { "crowd" } else { pick(edit rng, kinds) }
  (x, y) = (rng.below(11), rng.below(7))
  (width, height) = (1 + rng.below(3), 1 + rng.below(3))
  is_mistake = rng.below(10) == 0
  if view.things.has(name) != is_mistake {
    return "move {name} {x} {y}" + pick(edit rng, ["", " {width} {height}"])
  }

  "place {kind} {name} {x} " + if kind == "gate" { "7 {width} 1" } else { "{y} {width} {height}" }
}

fn drawn_change(edit rng: random.Rng, view: View) -> Text {
  match rng.below(15) {
    0 | 1 => "remove {pick(edit rng, names)}"
    2 => "target main flow {pick(edit rng, ["100", "200", "none"])}"
    3 => "target main walk {pick(edit rng, ["5", "12", "none"])}"
    4 => pick(edit rng, ["field 12 8", "field 12 9", "field 13 8"])
    5 => "lane-width {1 + rng.below(3)}"
    6 => "flow-rate {30 + rng.below(40)}"
    7 | 8 => "people main {pick(edit rng, ["5", "20", "40", "none"])}"
    9 => "clear-limit {pick(edit rng, ["15", "60", "none"])}"
    else => drawn_placement(edit rng, view)
  }
}

// Most of these suit the plan as the organizer sees it.
pub fn drawn_command(edit rng: random.Rng, view: View, is_dragging: Bool) -> Text {
  match rng.below(10) {
    0..=3 => if is_dragging { "drop" } else { "drag {drawn_placement(edit rng, view)}" }
    4 | 5 => "drag {drawn_placement(edit rng, view)}"
    6 => pick(edit rng, ["cancel", "drop", "show"])
    else => drawn_change(edit rng, view)
  }
}
