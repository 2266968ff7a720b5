// Finds the narrowest cross-section between two parts of the field.
//
// That's a smallest set of cells that separates them, and it has as many cells as there can be
// files of people walking side by side. So this adds one file at a time, rerouting the earlier ones
// where that helps, until no more fit: Ford and Fulkerson's method, with room for one in each cell.
// graph.Network.max_flow gives the same answers, but it's too slow for a preview.
import ./geometry { Spot }
import ./grid { Cell, Grid, unreached }

// Cell 0 is outside the field, so no search goes on from it.
const nowhere: i32 = 0

// `feeder[cell]` is where the file that uses a cell comes from. For an unused cell that's the cell
// itself, and it's `nowhere` for a closed cell and for the start of a file. A new file that steps
// into a cell takes it over, which leaves that cell's feeder to find a way on. So every search here
// steps from a loose end to the feeder of a cell that it could enter.
type Files {
  feeder: List<i32>,
  count: Int = 0,
  estimates: List<i32> = [],  // how far each loose end was from a sink, when that was last measured
  visits_left: Int = 0,       // how much more searching it takes until measuring again is cheaper
  searches: i32 = 0,
  visits: List<Visit>,
}

// How the latest search to reach a loose end got there.
data Visit { search: i32 = 0, from: i32 = nowhere, entered: i32 = nowhere }

// There's a file for each of the cells, and it runs from a sink to a source.
pub data CrossSection { cells: List<Cell>, files: List<List<Spot>> }

// Returns a narrowest cross-section. Of several, it's the one nearest to `sources`.
// All the cells that it's given have to be open.
pub fn narrowest(ground: Grid, sources: [Cell], sinks: [Cell]) -> CrossSection {
  size = ground.is_open.size
  var files = Files {
    feeder: List.filled_by(size, cell => if ground.is_open[cell] { i32(cell) } else { nowhere }),
    visits: List.filled(size, Visit {}),
  }

  files.measure(ground, sinks)
  for source in sources {
    // A loose end that has no way to a sink never gets one, so each source needs only one turn.
    if not files.may_reach_sink(source) or files.add_file(ground, source, files.visits_left) {
      continue
    }

    files.measure(ground, sinks)
    if files.may_reach_sink(source) and not files.add_file(ground, source, size) {
      panic("exact estimates lead straight to a sink")
    }
  }

  cut = files.full_cells(ground, sources)
  if cut.size != files.count { panic("each file crosses the narrowest cross-section once") }
  ends = sinks.filter(sink => files.feeder[sink] != sink)
  CrossSection { cells: cut, files: ends.map(end => files.trace_back(ground, end)) }
}

// The cells that a loose end can enter. Entering its own cell gives that up.
inline fn ways_on(ground: Grid, cell: Cell) -> [Cell; 5] {
  [west, east, north, south] = ground.neighbors(cell)
  [cell, west, east, north, south]
}

fn Files.may_reach_sink(self, cell: Cell) -> Bool { @estimates[@feeder[cell]] != unreached }

// Makes the estimates exact, by searching backward from the sinks.
fn Files.measure(edit self, ground: Grid, sinks: [Cell]) {
  var estimates = List.filled(@feeder.size, unreached)
  var queue = sinks.map(sink => i32(sink))
  var done = 0
  for sink in sinks { estimates[sink] = 0 }
  while done < queue.size {
    end = queue[done]
    done += 1
    fed = ways_on(ground, end).first_where(cell => @feeder[cell] == end) else continue
    for earlier in ways_on(ground, fed) {
      if estimates[earlier] == unreached and ground.is_open[earlier] {
        estimates[earlier] = estimates[end] + 1
        queue.push(i32(earlier))
      }
    }
  }

  @estimates = estimates
  @visits_left = @feeder.size / 8
}

// Starts a file at `source`, always going on from the loose end that seems nearest to a sink.
// Returns false if it finds no way in `max_visits`.
fn Files.add_file(edit self, ground: Grid, source: Cell, max_visits: Int) -> Bool {
  @searches += 1
  var waiting = Heap<(i32, i32)>()
  start = @feeder[source]
  @visits[start] = Visit { search: @searches, from: nowhere, entered: i32(source) }
  waiting.push((@estimates[start], start), (a, b) => a < b)
  for _ in 0..max_visits {
    (estimate, end) = waiting.pop((a, b) => a < b) else break
    @visits_left -= 1
    if estimate == 0 {
      @take_over(end)
      return true
    }

    for cell in ways_on(ground, end) {
      next = @feeder[cell]
      if @estimates[next] != unreached and @visits[next].search != @searches {
        @visits[next] = Visit { search: @searches, from: end, entered: i32(cell) }
        waiting.push((@estimates[next], next), (a, b) => a < b)
      }
    }
  }

  false
}

// Takes over each cell that the search entered on its way to this sink.
fn Files.take_over(edit self, sink: i32) {
  var end = sink
  while end != nowhere {
    visit = @visits[end]
    @feeder[visit.entered] = visit.from
    end = visit.from
  }

  @count += 1
}

fn Files.trace_back(self, ground: Grid, end: Cell) -> List<Spot> {
  var spots = List<Spot>(), cell = end
  while cell != nowhere {
    spots.push(ground.position(cell))
    cell = @feeder[cell]
  }

  spots
}

// The cells that one more file could get into, but not beyond.
fn Files.full_cells(self, ground: Grid, sources: [Cell]) -> List<Cell> {
  var is_entered = List.filled(@feeder.size, false), is_left = List.filled(@feeder.size, false)
  var entered = copy sources, done = 0
  for source in sources { is_entered[source] = true }
  while done < entered.size {
    end = @feeder[entered[done]]
    done += 1
    if end == nowhere { continue }
    is_left[end] = true
    for cell in ways_on(ground, end) {
      if ground.is_open[cell] and not is_entered[cell] {
        is_entered[cell] = true
        entered.push(cell)
      }
    }
  }

  entered.filter(cell => not is_left[cell])
}
