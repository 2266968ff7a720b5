import ./reading { lines_with }
import ./samples { survey_of }

fn shown(commands: [Str]) -> Text { whole_plan(survey_of(commands)) }

fn arena_with(lines: [Str]) -> List<Str> {
  start: List<Str> = ["field 40 30", "place gate east 39 10 1 10", "place crowd main 5 10 10 10"]
  start + lines
}

test "on an open field, the gate is the narrowest point" {
  expect shown(arena_with(["place aid post 30 0 3 3"])) == """
    plan 4
    field 40 30
    lane-width 4
    flow-rate 66
    thing gate east 39 10 1 10 ann
    flow east 660 width 10
    narrowest east 10 at 39 10 1 10 east:ann
    thing crowd main 5 10 10 10 ann
    flow main 660 width 10
    walk main 34
    narrowest main 10 at 39 10 1 10 east:ann
    thing aid post 30 0 3 3 ann
    lane post 11 33,2,7,4 36,2,4,12
    end

    """
}

test "gaps in a wall are shown where they are, with the things that form them" {
  wall = arena_with(["place fence a 25 3 1 10", "place fence b 25 18 1 12"])
  expect lines_with(shown(wall), "flow main") == ["flow main 528 width 8"]
  expect lines_with(shown(wall), "narrowest main")
    == ["narrowest main 3 at 25 0 1 3 a:ann", "narrowest main 5 at 25 13 1 5 a:ann b:ann"]
}

test "a gap that runs east to west is shown straight too" {
  turned: List<Str> = [
    "place gate south 10 59 20 1",
    "place crowd main 10 5 10 10",
    "place fence a 0 30 12 1",
    "place fence b 18 30 82 1",
  ]
  expect lines_with(shown(turned), "narrowest main")
    == ["narrowest main 6 at 12 30 6 1 a:ann b:ann"]
}

test "a walk goes around what's in the way, to the nearest gate" {
  wall = "place fence a 25 1 1 29"
  expect lines_with(shown(arena_with([wall])), "walk") == ["walk main {34 + 19 + 10}"]
  expect lines_with(shown(arena_with([wall, "place gate west 0 10 1 1"])), "walk")
    == ["walk main {14 + 9}"]
}

test "each gate is measured alone, and a crowd gets them all" {
  two = arena_with(["place gate west 0 0 1 4", "place stall s 1 0 3 6", "flow-rate 80"])
  expect lines_with(shown(two), "flow ")
    == ["flow east 800 width 10", "flow main 880 width 11", "flow west 80 width 1"]
}

expect lines_with(shown(["place gate g 0 0 1 5"]), "flow ") == []

test "a target is met when it's reached exactly, and missed just beyond that" {
  met = arena_with(["target main flow 660", "target main walk 34"])
  expect lines_with(shown(met), "flow main") == ["flow main 660 width 10 target 660 met"]
  expect lines_with(shown(met), "walk main") == ["walk main 34 target 34 met"]

  missed = arena_with(["target main flow 661", "target main walk 33"])
  expect lines_with(shown(missed), "flow main") == ["flow main 660 width 10 target 661 missed"]
  expect lines_with(shown(missed), "walk main") == ["walk main 34 target 33 missed"]
}

test "a target stays with its crowd area until it's cleared" {
  moved = arena_with(["target main walk 34", "move main 4 10"])
  expect lines_with(shown(moved), "walk main") == ["walk main 35 target 34 missed"]
  expect lines_with(shown(arena_with(["target main walk 9", "target main walk none"])), "walk main")
    == ["walk main 34"]
}

fn news_of(start: [Str], lines: [Str]) -> Text {
  change_news(survey_of(start), survey_of(start + lines)) else "no news"
}

test "news has only what a change affected" {
  start = arena_with(["place stall s 20 0 1 1"])
  expect news_of(start, ["move s 21 0"]) == "change 5 ann\nthing stall s 21 0 1 1 ann\nend\n"
  expect news_of(start, ["remove s"]) == "change 5 ann\nremoved s\nend\n"
  expect news_of(start, ["lane-width 5"])
    == "change 5 ann\nfield 40 30\nlane-width 5\nflow-rate 66\nend\n"
}

test "a narrowed exit is reported, even if no crowd is held up there" {
  spare = arena_with(["move main 5 10 1 3", "place gate west 0 0 1 3"])
  lines = lines_with(news_of(spare, ["move west 0 0 1 2"]), "narrowed")
  expect lines == ["narrowed west from 3 to 2 by ann", "narrowed-gate west from 3 to 2 by ann"]
}

test "one change can narrow two gates, and each can still be entered from the other" {
  pair: List<Str> = ["place gate b 0 0 4 1", "place gate a 4 0 4 1"]
  expect news_of(pair, ["place fence f 1 1 6 1"]) == """
    change 3 ann
    thing fence f 1 1 6 1 ann
    narrowed-gate a from 4 to 2 by ann
    narrowed-gate b from 4 to 2 by ann
    end

    """
}

test "shrinking the field narrows a gate if it takes away the ground beside it" {
  expect news_of(["place gate g 0 0 4 1"], ["field 9 1"])
    .ends_with("narrowed-gate g from 4 to 1 by ann\nend\n")
}

test "taking a crowd area away narrows no exit" {
  news = news_of(arena_with(["place crowd vip 20 0 2 2"]), ["remove main"])
  expect news.contains("flow east 264 width 4\n")
  expect lines_with(news, "narrowed") == []
}

expect not news_of(arena_with([]), ["flow-rate 1"]).contains("narrowed")
expect news_of([], ["field 9 9", "field 8 8"]) == "no news"

test "with only one gate, the field never clears without it" {
  expect shown(arena_with(["people main 330"])).ends_with("""
    clear 30 width 10 for main
    bottleneck 10 at 39 10 1 10 east:ann
    clear-without east never
    end

    """)
}

test "gates whose losses round to the same seconds tie, and the first by name is shown" {
  lines = arena_with(["place gate north 0 0 11 1", "people main 1"])
  expect lines_with(shown(lines), "clear-without") == ["clear-without east 1 width 11 for main"]
  expect lines_with(shown(lines + ["people main 500"]), "clear-without")
    == ["clear-without north 46 width 10 for main"]
}

test "nobody walks over a lost gate, so `never` comes whenever that strands someone who's counted" {
  // The fence leaves only the first gate's cells as a way to the second.
  lines: List<Str> = [
    "field 12 5",
    "place gate a 0 0 8 1",
    "place gate b 9 0 3 1",
    "place fence f 5 1 1 4",
    "place crowd c 0 2 3 3",
    "place crowd d 9 2 3 3",
    "people d 33",
  ]
  expect lines_with(shown(lines), "clear-without") == ["clear-without b 15 width 2 for d"]
  expect shown(lines + ["people c 1"]).ends_with("\nclear-without a never\nend\n")
}

test "`never` is worse than any time, and the first gate by name wins a tie" {
  // Each of `y` and `z` is the only way out of a pen, and `a` is the first by name and the widest.
  lines: List<Str> = [
    "field 30 9",
    "place gate a 0 8 30 1",
    "place gate z 0 0 6 1",
    "place gate y 27 0 3 1",
    "place fence west 0 3 3 1",
    "place fence west-side 3 1 1 3",
    "place fence east 28 3 2 1",
    "place fence east-side 28 1 1 2",
    "place crowd big 8 2 16 5",
    "place crowd in-z 0 1 1 1",
    "place crowd in-y 29 1 1 1",
    "people big 400",
  ]
  expect lines_with(shown(lines), "clear-without")[0].starts_with("clear-without a ")
  expect lines_with(shown(lines + ["people in-z 1"]), "clear-without") == ["clear-without z never"]
  expect lines_with(shown(lines + ["people in-z 1", "people in-y 1"]), "clear-without")
    == ["clear-without y never"]
}

test "two gates side by side count as two" {
  halves = arena_with(["move east 39 10 1 5", "place gate next 39 15 1 5", "people main 330"])
  expect shown(halves)
    .ends_with("east 60 width 5 for main\nbottleneck 5 at 39 15 1 5 east:ann next:ann\nend\n")
}
