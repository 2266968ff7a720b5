// Finds the narrowest cross-section between two parts of the field, and who is short of room when
// several areas empty at once.
//
// Such a cross-section is a smallest set of cells that separates the parts, and it has as many
// cells as there can be files of people walking side by side. So this adds one file at a time,
// rerouting the earlier ones where that helps, until no more fit: Ford and Fulkerson's method, with
// room for one in each cell. graph.Network.max_flow gives the same answers, but it's too slow for a
// preview.
import ./geometry { Spot }
import ./grid { Cell, Grid, unreached }

// Cell 0 is outside the field, so no search goes on from it.
const nowhere: i32 = 0

// `feeder[cell]` is where the file that uses a cell comes from. For an unused cell that's the cell
// itself, and it's `nowhere` for a closed cell and for the start of a file. A new file that steps
// into a cell takes it over, which leaves that cell's feeder to find a way on. So every search here
// steps from a loose end to the feeder of a cell that it could enter.
//
// An area's files may begin at any of its cells. So an area is a loose end too, which can enter all
// of those, and it's the feeder of its files' first cells. Areas are numbered on from the last
// cell.
type Files {
  feeder: List<i32>,
  areas: List<AreaNeed>,
  area_at: Map<Cell, i32>,  // the number of the area that can begin a file there
  count: Int = 0,
  estimates: List<i32> = [],  // how far each loose end was from a sink, when that was last measured
  visits_left: Int = 0,       // how much more searching it takes until measuring again is cheaper
  searches: i32 = 0,
  visits: List<Visit>,
}

// How the latest search to reach a loose end got there.
data Visit { search: i32 = 0, from: i32 = nowhere, entered: i32 = nowhere }

fn Files.new(ground: Grid, areas: [AreaNeed]) -> Files {
  size = ground.is_open.size
  var area_at = Map<Cell, i32>()
  for i, area in areas {
    for cell in area.cells { area_at[cell] = i32(size + i) }
  }

  Files {
    feeder: List.filled_by(size, cell => if ground.is_open[cell] { i32(cell) } else { nowhere }),
    areas,
    area_at,
    visits: List.filled(size + areas.size, Visit {}),
  }
}

// There's a file for each of the cells, and it runs from a sink to a source.
pub data CrossSection { cells: List<Cell>, files: List<List<Spot>> }

// Returns a narrowest cross-section. Of several, it's the one nearest to `sources`.
// All the cells that it's given have to be open.
pub fn narrowest(ground: Grid, sources: [Cell], sinks: [Cell]) -> CrossSection {
  var files = Files(ground, [])
  files.measure(ground, sinks)

  // A loose end that has no way to a sink never gets one, so each source needs only one turn.
  for source in sources {
    _ = files.add_file(ground, files.feeder[source], i32(source), sinks)
  }

  (entered, is_left) = files.reach(ground, sources)
  cut = entered.filter(cell => not is_left[cell])
  if cut.size != files.count { panic("each file crosses the narrowest cross-section once") }
  CrossSection { cells: cut, files: files.trace_all(ground, sinks) }
}

// An area needs this many files, each of which may begin at any of its cells.
pub data AreaNeed { cells: List<Cell>, need: Int }

// As many files as can get out at once, each from an area to a sink. An area is assured if it gets
// its whole need in every arrangement that has that many.
pub data Departure { files: List<List<Spot>>, is_assured: List<Bool> }

// All the cells have to be open, and no two areas may share one.
pub fn leave_together(ground: Grid, areas: [AreaNeed], sinks: [Cell]) -> Departure {
  size = ground.is_open.size
  var files = Files(ground, areas), is_short = List<Bool>(), wanted = List<Cell>()
  files.measure(ground, sinks)
  for i, area in areas {
    var lacking = area.need
    while lacking > 0 and files.add_file(ground, i32(size + i), nowhere, sinks) { lacking -= 1 }
    is_short.push(lacking > 0)
    if lacking > 0 { wanted.extend(area.cells) }
  }

  // If one more file for a short area would leave another area as the loose end, then that one
  // could go short in its place.
  (_, is_left) = files.reach(ground, wanted)
  Departure {
    files: files.trace_all(ground, sinks).map(file => file.reversed()),
    is_assured: List.filled_by(areas.size, i => not is_short[i] and not is_left[size + i]),
  }
}

// The cells that a loose end in this cell can enter. Entering its own cell gives that up.
inline fn ways_on(ground: Grid, cell: Cell) -> [Cell; 5] {
  [west, east, north, south] = ground.neighbors(cell)
  [cell, west, east, north, south]
}

fn is_area(ground: Grid, end: Int) -> Bool { end >= ground.is_open.size }

// Calls `enter` with each cell that this loose end can enter, whether it's a cell or an area.
inline fn each_way_on(ground: Grid, areas: [AreaNeed], end: Int, enter: fn(Cell)) {
  if is_area(ground, end) {
    for cell in areas[end - ground.is_open.size].cells { enter(cell) }
  } else {
    for cell in ways_on(ground, end) { enter(cell) }
  }
}

// Calls `visit` with each cell whose feeder is `end`. Only an area can feed more than one.
inline fn Files.each_fed(self, ground: Grid, end: Int, visit: fn(Cell)) {
  if is_area(ground, end) {
    each_way_on(ground, @areas, end, cell => if @feeder[cell] == end { visit(cell) })
  } else if ways_on(ground, end).first_where(cell => @feeder[cell] == end) is some(fed) {
    visit(fed)
  }
}

// Makes the estimates exact, by searching backward from the sinks.
fn Files.measure(edit self, ground: Grid, sinks: [Cell]) {
  var estimates = List.filled(@visits.size, unreached)
  var queue = sinks.map(sink => i32(sink))
  var done = 0
  for sink in sinks { estimates[sink] = 0 }
  while done < queue.size {
    end = queue[done]
    done += 1
    @each_fed(ground, end, fed => {
      for earlier in ways_on(ground, fed) {
        if estimates[earlier] == unreached and ground.is_open[earlier] {
          estimates[earlier] = estimates[end] + 1
          queue.push(i32(earlier))
        }
      }

      // Most searches have no areas, and shouldn't pay for a lookup.
      if not @area_at.is_empty()
          and @area_at.get(fed) is some(area)
          and estimates[area] == unreached {
        estimates[area] = estimates[end] + 1
        queue.push(area)
      }
    })
  }

  @estimates = estimates
  @visits_left = @feeder.size / 8
}

// Adds a file that has entered the cell `source`, which left `start` as the loose end. An area's
// file has entered `nowhere` so far. Returns false if there's no room for it.
fn Files.add_file(edit self, ground: Grid, start: i32, source: i32, sinks: [Cell]) -> Bool {
  if @estimates[start] == unreached { return false }
  if @search(ground, start, source, @visits_left) { return true }

  @measure(ground, sinks)
  if @estimates[start] == unreached { return false }
  if not @search(ground, start, source, @visits.size) {
    panic("exact estimates lead straight to a sink")
  }

  true
}

// Takes a new file to a sink, always going on from the loose end that seems nearest to one.
// Returns false if it finds no way in `max_visits`.
fn Files.search(edit self, ground: Grid, start: i32, source: i32, max_visits: Int) -> Bool {
  @searches += 1
  var waiting = Heap<(i32, i32)>()
  @visits[start] = Visit { search: @searches, from: nowhere, entered: source }
  waiting.push((@estimates[start], start), (a, b) => a < b)
  for _ in 0..max_visits {
    (estimate, end) = waiting.pop((a, b) => a < b) else break
    @visits_left -= 1
    if estimate == 0 {
      @take_over(end)
      return true
    }

    each_way_on(ground, @areas, end, cell => {
      next = @feeder[cell]
      if @estimates[next] != unreached and @visits[next].search != @searches {
        @visits[next] = Visit { search: @searches, from: end, entered: i32(cell) }
        waiting.push((@estimates[next], next), (a, b) => a < b)
      }
    })
  }

  false
}

// Takes over each cell that the search entered on its way to this sink.
fn Files.take_over(edit self, sink: i32) {
  var end = sink
  while end != nowhere {
    visit = @visits[end]
    @feeder[visit.entered] = visit.from
    end = visit.from
  }

  @count += 1
}

fn Files.trace_all(self, ground: Grid, sinks: [Cell]) -> List<List<Spot>> {
  sinks.filter(sink => @feeder[sink] != sink).map(end => @trace_back(ground, end))
}

fn Files.trace_back(self, ground: Grid, end: Cell) -> List<Spot> {
  var spots = List<Spot>(), cell = end
  while cell != nowhere and not is_area(ground, cell) {
    spots.push(ground.position(cell))
    cell = @feeder[cell]
  }

  spots
}

// Returns the cells that one more file could get into, and for each loose end, whether that file
// could go on from it.
fn Files.reach(self, ground: Grid, sources: [Cell]) -> (List<Cell>, List<Bool>) {
  var is_entered = List.filled(@feeder.size, false), is_left = List.filled(@visits.size, false)
  var entered = copy sources, done = 0
  for source in sources { is_entered[source] = true }
  while done < entered.size {
    end = @feeder[entered[done]]
    done += 1
    if end == nowhere or is_left[end] { continue }
    is_left[end] = true
    each_way_on(ground, @areas, end, cell => {
      if ground.is_open[cell] and not is_entered[cell] {
        is_entered[cell] = true
        entered.push(cell)
      }
    })
  }

  (entered, is_left)
}
