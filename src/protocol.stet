// Reads a client's line as a request.
import ./geometry { Coordinate, Extent, Field, Length, Rect }
import ./layout { Change, ClearLimit, FlowRate, LaneWidth, Placement }
import ./things { HeadCount, Kind, Name, Target }

pub type Request = show | map | change(Change) | drag(Placement) | drop | cancel

// An `unknown` line may be some other protocol's. The rest are mistakes in one of our commands.
pub type BadLine = unknown | usage | name | kind | number

// Returns the token in a connection's first line.
pub fn parse_hello(line: [u8]) -> Text? {
  ["hello", token] = (try line.utf8()).words().list() else return none
  token
}

pub fn parse(line: [u8]) -> Request fails BadLine {
  text = line.utf8() else fail BadLine.unknown
  words = text.words().list()
  match words {
    ["show"] => :show
    ["map"] => :map
    ["drag", ..] => :drag(parse_placement(words[1..]))
    ["drop"] => :drop
    ["cancel"] => :cancel
    [] | ["show" | "map" | "drop" | "cancel", ..] => fail BadLine.usage
    else => :change(parse_change(words))
  }
}

fn parse_change(words: [Str]) -> Change fails BadLine {
  match words {
    ["place" | "move", ..] => :put(parse_placement(words))
    ["remove", name] => :remove(parse_name(name))
    ["target", name, "flow", value] => :set_min_flow(parse_name(name), parse_target(value))
    ["target", name, "walk", value] => :set_max_walk(parse_name(name), parse_target(value))
    ["people", name, value] => :set_people(parse_name(name), parse_head_count(value))
    ["field", width, height] =>
      :resize_field(Field { width: length(width), height: length(height) })
    ["lane-width", width] => :set_lane_width(LaneWidth.of(number(width)) else fail BadLine.number)
    ["flow-rate", rate] => :set_flow_rate(FlowRate.of(number(rate)) else fail BadLine.number)
    ["clear-limit", value] => :set_clear_limit(parse_limit(value))
    ["remove" | "target" | "people" | "field" | "lane-width" | "flow-rate" | "clear-limit", ..] =>
      fail BadLine.usage
    else => fail BadLine.unknown
  }
}

fn parse_placement(words: [Str]) -> Placement fails BadLine {
  match words {
    ["place", kind, name, x, y, width, height] => {
      rect = Rect {
        x: coordinate(x),
        y: coordinate(y),
        width: length(width),
        height: length(height),
      }

      :place(parse_name(name), Kind.from_name(kind) else fail BadLine.kind, rect)
    }
    ["move", name, x, y] => :move(parse_name(name), coordinate(x), coordinate(y), none)
    ["move", name, x, y, width, height] => {
      extent = Extent { width: length(width), height: length(height) }
      :move(parse_name(name), coordinate(x), coordinate(y), extent)
    }
    else => fail BadLine.usage
  }
}

fn parse_name(word: Str) -> Name fails BadLine { Name.of(word) else fail BadLine.name }

fn parse_target(word: Str) -> Target? fails BadLine {
  if word == "none" { return none }
  some(Target.of(number(word)) else fail BadLine.number)
}

fn parse_head_count(word: Str) -> HeadCount? fails BadLine {
  if word == "none" { return none }
  some(HeadCount.of(number(word)) else fail BadLine.number)
}

fn parse_limit(word: Str) -> ClearLimit? fails BadLine {
  if word == "none" { return none }
  some(ClearLimit.of(number(word)) else fail BadLine.number)
}

fn number(word: Str) -> Int fails BadLine { word.to_int() else fail BadLine.number }

fn coordinate(word: Str) -> Coordinate fails BadLine {
  Coordinate.of(number(word)) else fail BadLine.number
}

fn length(word: Str) -> Length fails BadLine { Length.of(number(word)) else fail BadLine.number }
