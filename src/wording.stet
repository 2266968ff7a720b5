// The lines that the server sends.
import ./clearing { Time }
import ./conflicts { Explanation }
import ./drags { Outline }
import ./gates
import ./geometry { Rect }
import ./layout { Layout }
import ./narrowings { Narrowing }
import ./pinches { Pinch }
import ./refusal { Refusal }
import ./survey { Survey }
import ./things { Name, Target }
import ./widths { Passage }

fn rect_words(rect: Rect) -> Text { "{rect.x} {rect.y} {rect.width} {rect.height}" }

pub fn refusal_words(refusal: Refusal) -> Text {
  match refusal {
    :missing(name) => "missing {name}"
    :exists(name) => "exists {name}"
    :not_a_crowd(name) => "not-a-crowd {name}"
    :too_many(kind) => "too-many {kind.name}"
    :outside(name) => "outside {name}"
    :off_edge(name) => "off-edge {name}"
    :overlaps(name) => "overlaps {name}"
    :no_exit(crowd) => "no-exit {crowd}"
    :cuts_off(gate, crowd) => "cuts-off {gate} {crowd}"
    :blocks_lane(post) => "blocks-lane {post}"
    :overcrowded(crowd) => "overcrowded {crowd}"
    :too_slow(:delays(gate, time)) => "too-slow {gate} {time.seconds}"
    :too_slow(:strands(gate)) => "too-slow {gate} never"
  }
}

pub fn explanation_words(explanation: Explanation) -> Text {
  words = refusal_words(explanation.refusal)
  conflict = explanation.conflict else return words
  "{words} with {conflict.name}:{conflict.organizer}"
}

pub fn refused_line(organizer: Name, explanation: Explanation) -> Text {
  "refused {organizer} {explanation_words(explanation)}\n"
}

fn settings_lines(survey: Survey) -> Text {
  layout = survey.layout()
  "field {layout.field.width} {layout.field.height}\n"
    + "lane-width {layout.lane_width}\n"
    + "flow-rate {layout.flow_rate}\n"
    + if layout.clear_limit is some(limit) { "clear-limit {limit}\n" } else { "" }
}

fn flow_verdict(target: Target?, people: Int, is_met: Bool) -> Text {
  least = target else return ""
  word = if is_met { "met" } else if people < least { "missed" } else { "missed-together" }
  " target {least} {word}"
}

fn walk_verdict(target: Target?, walk: Int) -> Text {
  most = target else return ""
  " target {most} {if walk <= most { "met" } else { "missed" }}"
}

fn pinch_words(layout: Layout, pinch: Pinch) -> Text {
  sides = pinch.between.map(side => " {side}:{layout.things[side].placed.organizer}")
  "{pinch.spots.size} at {rect_words(pinch.rect)}{sides.join("")}"
}

// A thing's own line, and then all that was measured of it.
fn thing_lines(survey: Survey, name: Name) -> Text {
  thing = survey.layout().things[name]
  var text = "thing {thing.kind.name} {name} {rect_words(thing.rect)} {thing.placed.organizer}\n"
  if thing.people is some(count) { text.add("people {name} {count}\n") }
  if survey.passages.get(name) is some(passage) {
    people = survey.people_per_minute(passage)
    verdict = flow_verdict(thing.min_flow, people, survey.flows_met.has(name))
    text.add("flow {name} {people} width {passage.width}{verdict}\n")
    if survey.walks.get(name) is some(walk) {
      text.add("walk {name} {walk}{walk_verdict(thing.max_walk, walk)}\n")
    }

    for pinch in passage.pinches {
      text.add("narrowest {name} {pinch_words(survey.layout(), pinch)}\n")
    }
  }

  if survey.lanes.get(name) is some(lane) {
    legs = lane.legs.map(leg => "{leg.x},{leg.y},{leg.width},{leg.height}")
    text.add("lane {name} {lane.length} {legs.join(" ")}\n")
  }

  text
}

fn timing_lines(layout: Layout, start: Str, time: Time, bottleneck: Passage) -> Text {
  "{start} {time.seconds} width {bottleneck.width} for {time.crowds.join(" ")}\n"
    + bottleneck.pinches.map(pinch => "bottleneck {pinch_words(layout, pinch)}\n").join("")
}

// Returns none if no area has a head count.
fn clearing_lines(survey: Survey) -> Text? {
  clearance = try survey.clearance
  layout = survey.layout()
  after_loss = match clearance.worst_loss {
    :strands(gate) => "clear-without {gate} never\n"
    :delays(gate, time) =>
      timing_lines(layout, "clear-without {gate}", time, clearance.bottleneck_after_loss)
  }

  timing_lines(layout, "clear", clearance.time, clearance.bottleneck) + after_loss
}

pub fn whole_plan(survey: Survey) -> Text {
  var text = "plan {survey.layout().revision}\n{settings_lines(survey)}"
  for name in survey.layout().things.keys().sorted() { text.add(thing_lines(survey, name)) }
  text + (clearing_lines(survey) else "") + "end\n"
}

// Tells a client that has `before` all that's different in `after`, and which ways out and
// gates are narrower.
pub fn differences(before: Survey, after: Survey, organizer: Name) -> Text {
  var text = ""
  if settings_lines(after) != settings_lines(before) { text.add(settings_lines(after)) }
  if after.layout().clear_limit is none and before.layout().clear_limit is not none {
    text.add("clear-limit none\n")
  }

  for name, _ in before.layout().things {
    if not after.layout().things.has(name) { text.add("removed {name}\n") }
  }

  for name in after.layout().things.keys().sorted() {
    lines = thing_lines(after, name)
    if not before.layout().things.has(name) or lines != thing_lines(before, name) {
      text.add(lines)
    }
  }

  times = clearing_lines(after)
  if times != clearing_lines(before) { text.add(times else "clear none\n") }
  text + narrowed_lines(before, after, organizer).join("")
}

fn narrowed_lines(before: Survey, after: Survey, organizer: Name) -> List<Text> {
  // No gate's opening gets smaller without a line that names who did it.
  claim every name, gate in after.plan.layout.things {
    if gate.kind is :gate and before.plan.layout.things.get(name) is some(earlier) {
      was = gates.opening(before.plan.layout, earlier.rect)
      now = gates.opening(after.plan.layout, gate.rect)
      if now < was {
        result.has(narrowed_line(Narrowing { place: :opening(name), was, now }, organizer))
      }
    }
  }

  narrowings.between(before, after).map(narrowing => narrowed_line(narrowing, organizer))
}

fn narrowed_line(narrowing: Narrowing, organizer: Name) -> Text {
  start = match narrowing.place {
    :way_out(name) => "narrowed {name}"
    :everyones_way_out => "narrowed-all"
    :opening(gate) => "narrowed-gate {gate}"
  }

  "{start} from {narrowing.was} to {narrowing.now} by {organizer}\n"
}

// Returns none if more than one change lies between the two, since then nobody can be named.
pub fn change_news(before: Survey, after: Survey) -> Text? {
  revision = after.layout().revision
  if revision != before.layout().revision + 1 { return none }
  organizer = after.layout().changed_by else panic("a change has an author")
  "change {revision} {organizer}\n{differences(before, after, organizer)}end\n"
}

pub fn outline_line(id: Int, outline: Outline) -> Text {
  "outline {id} {outline.organizer} {outline.kind.name} {outline.name} {rect_words(outline.rect)}\n"
}

pub fn outline_gone_line(id: Int) -> Text { "outline-gone {id}\n" }

pub fn preview_news(id: Int, outline: Outline, revision: Int, effect: Str) -> Text {
  "preview {id} {revision} {outline.name} {rect_words(outline.rect)}\n{effect}end\n"
}
