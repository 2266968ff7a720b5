// The lines that the server sends.
import ./geometry { Rect }
import ./layout { Layout }
import ./refusal { Refusal }

fn rect_words(rect: Rect) -> Text { "{rect.x} {rect.y} {rect.width} {rect.height}" }

pub fn refusal_words(refusal: Refusal) -> Text {
  match refusal {
    :missing(name) => "missing {name}"
    :exists(name) => "exists {name}"
    :too_many(kind) => "too-many {kind.name}"
    :outside(name) => "outside {name}"
    :off_edge(name) => "off-edge {name}"
    :overlaps(name) => "overlaps {name}"
    :no_exit(crowd) => "no-exit {crowd}"
    :cuts_off(gate, crowd) => "cuts-off {gate} {crowd}"
    :blocks_lane(post) => "blocks-lane {post}"
  }
}

pub fn whole_plan(layout: Layout) -> Text {
  var text = "plan {layout.revision}\nfield {layout.field.width} {layout.field.height}\n"
  text.add("lane-width {layout.lane_width}\n")
  for name, thing in layout.things {
    text.add("thing {thing.kind.name} {name} {rect_words(thing.rect)} {thing.placed.organizer}\n")
  }

  text + "end\n"
}
