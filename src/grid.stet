// The field as a table of open and closed cells, for searches.
import ./geometry { Field, Rect }
import ./layout { Layout }
import ./things { Kind }

// A cell's index. A ring of closed cells surrounds the field, so every open cell has four
// neighbors.
pub type Cell = Int

pub type Grid { stride: Int, pub readonly is_open: List<Bool> }

// The distance of a cell that can't be reached.
pub const unreached: i32 = -1

fn Grid.all_open(field: Field) -> Grid {
  stride = field.width + 2
  var grid = Grid { stride, is_open: List.filled(stride * (field.height + 2), false) }
  grid.fill(0, 0, field.width, field.height, true)
  grid
}

fn Grid.fill(edit self, left: Int, top: Int, right: Int, bottom: Int, is_open: Bool) {
  for y in top..bottom {
    (start, end) = (@cell(left, y), @cell(right, y))
    @is_open[start..end].fill(is_open)
  }
}

pub fn Grid.close(edit self, x: Int, y: Int) { @fill(x, y, x + 1, y + 1, false) }

// A cell is open if someone can stand in it.
pub fn Grid.for_walking(layout: Layout) -> Grid {
  var grid = Grid.all_open(layout.field)
  for _, thing in layout.things {
    rect = thing.rect
    if thing.kind.stops_people {
      grid.fill(rect.x, rect.y, rect.right(), rect.bottom(), false)
    }
  }

  grid
}

// A vehicle is a square as wide as the lane. A cell is open if its north-west corner can be there.
pub fn Grid.for_driving(layout: Layout) -> Grid {
  field = layout.field
  reach = layout.lane_width - 1
  var grid = Grid.all_open(field)
  grid.fill(max(field.width - reach, 0), 0, field.width, field.height, false)
  grid.fill(0, max(field.height - reach, 0), field.width, field.height, false)
  for _, thing in layout.things {
    rect = thing.rect
    if thing.kind.stops_vehicles {
      grid.fill(max(rect.x - reach, 0), max(rect.y - reach, 0), rect.right(), rect.bottom(), false)
    }
  }

  grid
}

pub fn Grid.cell(self, x: Int, y: Int) -> Cell { (y + 1) * @stride + x + 1 }

pub fn Grid.position(self, cell: Cell) -> (Int, Int) { (cell % @stride - 1, cell / @stride - 1) }

// Nobody squeezes between two corners that touch, so there are no diagonal steps.
pub inline fn Grid.neighbors(self, cell: Cell) -> [Cell; 4] {
  [cell - 1, cell + 1, cell - @stride, cell + @stride]
}

pub fn Grid.cells_in(self, rect: Rect) -> List<Cell> {
  var cells = List<Cell>()
  for y in rect.y..rect.bottom() {
    for x in rect.x..rect.right() { cells.push(@cell(x, y)) }
  }

  cells
}

// The cells of all the things of one kind, in order of their names.
pub fn Grid.cells_of(self, layout: Layout, kind: Kind) -> List<Cell> {
  layout.all_of(kind).flat_map(((_, thing)) => @cells_in(thing.rect))
}

// The cells of the rectangle's first and last rows and columns.
pub fn Grid.rim_of(self, rect: Rect) -> List<Cell> {
  @cells_in(rect).filter(cell => {
    (x, y) = @position(cell)
    x == rect.x or x == rect.right() - 1 or y == rect.y or y == rect.bottom() - 1
  })
}

// Returns, for each cell, how many steps it is from the nearest of `starts`.
pub fn Grid.distances_from(self, starts: [Cell]) -> List<i32> {
  var distances = List.filled(@is_open.size, unreached), queue = copy starts, done = 0
  for start in starts { distances[start] = 0 }
  while done < queue.size {
    cell = queue[done]
    done += 1
    for next in @neighbors(cell) {
      if @is_open[next] and distances[next] == unreached {
        distances[next] = distances[cell] + 1
        queue.push(next)
      }
    }
  }

  distances
}

// Follows `distances` down from `start` to 0. Returns the cells where that begins, turns and ends.
pub fn Grid.turns_from(self, start: Cell, distances: [i32]) -> List<Cell> {
  require distances[start] != unreached

  var turns: List<Cell> = [start], cell = start
  while distances[cell] > 0 {
    next = @neighbors(cell).first_where(it => distances[it] == distances[cell] - 1)
      else panic("a cell that was reached has a neighbor that's nearer")
    step = next - cell
    while distances[cell] > 0 and distances[cell + step] == distances[cell] - 1 { cell += step }
    turns.push(cell)
  }

  turns
}
