// Draws the plan in characters, one for each cell, for an organizer who has only a terminal.
import ./geometry { Rect }
import ./survey { Survey }

pub fn draw(survey: Survey) -> Text {
  layout = survey.layout()
  var rows = List.filled(layout.field.height, List.filled(layout.field.width, u8('.')))
  for _, lane in survey.lanes {
    for leg in lane.legs { paint(edit rows, leg, '=') }
  }

  for _, passage in survey.passages {
    for pinch in passage.pinches {
      for (x, y) in pinch.spots { rows[y][x] = '!' }
    }
  }

  for _, thing in layout.things { paint(edit rows, thing.rect, thing.kind.symbol) }
  "map {layout.revision}\n{rows.map(row => "|{row.utf8_lossy()}|\n").join("")}end\n"
}

fn paint(edit rows: List<List<u8>>, rect: Rect, symbol: u8) {
  for y in rect.y..rect.bottom() { rows[y][rect.x..rect.right()].fill(symbol) }
}
