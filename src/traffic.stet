// Finds ways for several areas to send their whole loads out, when each cell can carry only so
// much.
//
// It's Ford and Fulkerson's method, steered as in flow.stet. But a file there has its cells to
// itself, and here the areas share a cell in any proportion, as people do who take turns at a gap.
import ./grid { Cell, Grid, unreached }

// An area has to send this much, from any of its cells.
pub data AreaLoad { cells: List<Cell>, load: Int }

// Some of an area's load, and the way that it takes to a sink. Areas are known by their positions.
pub data Stream { area: Int, amount: Int, walk: List<Cell> }

// Areas whose loads together are too much for their narrowest cross-section, which is this wide.
pub data Jam { areas: List<Int>, width: Int }

// What has been sent, when each cell could carry `per_cell`.
pub data Traffic { per_cell: Int = 0, streams: List<Stream> = [] }

// Sends as much of the loads as fits, and returns none if that's all of them. It's much faster for
// beginning with the last traffic, which has to be for the same areas' cells. Of the cells that
// were open then, only sinks may have been closed since.
//
// Of the groups whose loads are furthest over what their cross-sections carry, a jam has the
// smallest. If cells carry nothing, that's all the areas, and its width may be overstated.
// All the cells have to be open, and no two areas may share one.
pub fn Traffic.reroute(
  edit self,
  ground: Grid,
  areas: [AreaLoad],
  sinks: [Cell],
  per_cell: Int,
) -> Jam? {
  require 0 <= per_cell <= i32.max_value()

  var network = Network(ground, areas, sinks, per_cell)
  var is_sink = List.filled(ground.is_open.size, false)
  for sink in sinks { is_sink[sink] = true }

  // A stream that has its cells to itself suits any room. Scaling another would leave slivers.
  for stream in @streams {
    if stream.amount == @per_cell {
      network.reuse(stream, per_cell, is_sink)
    } else if per_cell == @per_cell {
      network.reuse(stream, stream.amount, is_sink)
    }
  }

  // Wide ways are filled first. Otherwise each sliver of room would lead to a stream of its own.
  var least = per_cell
  while least > 0 {
    network.fill(least)
    least = if least == 1 { 0 } else { least.ceil_div(4) }
  }

  jam = if network.unsent.any(amount => amount > 0) { network.jam() } else { none }
  self = Traffic { per_cell, streams: network.take_streams() }
  jam
}

// As in flow.stet, a search steps from a loose end into a cell, and takes over from one of that
// cell's feeders, which then has to find a way on. But a cell's room is divided among up to six
// feeders: its four neighbors, the area that it's in, and itself for the room that's spare.
//
// A loose end is a cell or an area. Areas are numbered on from the last cell.
type End = Int

// Cell 0 is outside the field, so nothing goes through it.
const nowhere: i32 = 0

type Network {
  ground: Grid,
  areas: List<AreaLoad>,
  sinks: List<Cell>,
  per_cell: Int,
  unsent: List<Int>,  // for each area
  area_at: List<i32>,
  spare: List<i32>,
  fed: List<[i32; 5]>,        // by each of the cell's `feeders`
  estimates: List<i32> = [],  // how far each loose end was from a sink, when that was last measured
  visits_left: Int = 0,       // how much more searching it takes until measuring again is cheaper
  searches: i32 = 0,
  visits: List<Visit>,
}

// How the latest search to reach a loose end got there.
data Visit { search: i32 = 0, from: i32 = nowhere, entered: i32 = nowhere }

fn Network.new(ground: Grid, areas: [AreaLoad], sinks: [Cell], per_cell: Int) -> Network {
  size = ground.is_open.size
  var area_at = List.filled(size, nowhere)
  for i, area in areas {
    for cell in area.cells { area_at[cell] = i32(size + i) }
  }

  Network {
    ground,
    areas,
    sinks,
    per_cell,
    unsent: areas.map(area => area.load),
    area_at,
    spare: ground.is_open.map(is_open => if is_open { i32(per_cell) } else { 0 }),
    fed: List.filled(size, [i32(0); 5]),
    visits: List.filled(size + areas.size, Visit {}),
  }
}

fn Network.area_end(self, area: Int) -> End { @spare.size + area }

fn Network.is_area(self, end: End) -> Bool { end >= @spare.size }

inline fn Network.feeders(self, cell: Cell) -> [End; 5] {
  [west, east, north, south] = @ground.neighbors(cell)
  [west, east, north, south, @area_at[cell]]
}

// West for east, north for south, and so on.
fn opposite(slot: Int) -> Int { slot ^ 1 }

fn Network.slot(self, cell: Cell, feeder: End) -> Int {
  @feeders(cell).find(feeder) else panic("a cell is fed by its neighbors and its area")
}

// How much of the cell's room is this feeder's.
fn Network.share(self, cell: Cell, feeder: End) -> Int {
  if feeder == cell { @spare[cell] } else { @fed[cell][@slot(cell, feeder)] }
}

fn Network.hand_over(edit self, cell: Cell, from: End, to: End, amount: Int) {
  for (feeder, change) in [(from, i32(-amount)), (to, i32(amount))] {
    if feeder == cell { @spare[cell] += change } else { @fed[cell][@slot(cell, feeder)] += change }
  }
}

// Calls `enter` with each cell that this loose end can enter. Entering its own cell gives that up.
inline fn Network.each_way_on(self, end: End, enter: fn(Cell)) {
  if @is_area(end) {
    for cell in @areas[end - @spare.size].cells { enter(cell) }
  } else {
    enter(end)
    for cell in @ground.neighbors(end) { enter(cell) }
  }
}

// Calls `visit` with each feeder that has at least this much of the cell's room.
inline fn Network.each_feeder(self, cell: Cell, least: Int, visit: fn(End)) {
  if @spare[cell] >= least { visit(cell) }
  if @spare[cell] > @per_cell - least { return }
  for slot, feeder in @feeders(cell) {
    if @fed[cell][slot] >= least { visit(feeder) }
  }
}

// Calls `visit` with each cell where this loose end has at least this much of the room.
inline fn Network.each_fed(self, end: End, least: Int, visit: fn(Cell)) {
  if @is_area(end) {
    @each_way_on(end, cell => if @share(cell, end) >= least { visit(cell) })
    return
  }

  if @spare[end] >= least { visit(end) }
  if @spare[end] > @per_cell - least { return }
  for slot, cell in @ground.neighbors(end) {
    if @fed[cell][opposite(slot)] >= least { visit(cell) }
  }
}

// ## Sending

// Sends up to `most` along an earlier stream's walk, as far as the first sink, if it still has
// one.
fn Network.reuse(edit self, stream: Stream, most: Int, is_sink: [Bool]) {
  last = stream.walk.find_where(cell => is_sink[cell]) else return
  amount = min(most, @unsent[stream.area])
  var feeder = @area_end(stream.area)
  for cell in stream.walk[..last + 1] {
    @hand_over(cell, cell, feeder, amount)
    feeder = cell
  }

  @unsent[stream.area] -= amount
}

// Sends all that it can along ways that have room for `least`.
fn Network.fill(edit self, least: Int) {
  if @unsent.all(amount => amount < least) { return }
  @measure(least)

  // An area that has no such way never gets one, so each needs only one turn.
  for area in 0..@areas.size {
    while @unsent[area] >= least and @find_sink(@area_end(area), least) is some(sink) {
      @unsent[area] -= @take_over(sink, @unsent[area])
    }
  }
}

// Makes the estimates exact, by searching backward from the sinks.
fn Network.measure(edit self, least: Int) {
  var estimates = List.filled(@visits.size, unreached)
  var queue = @sinks.map(sink => i32(sink)), done = 0
  for sink in @sinks { estimates[sink] = 0 }
  while done < queue.size {
    end = queue[done]
    estimate = estimates[end] + 1
    done += 1
    @each_fed(end, least, cell => {
      [west, east, north, south] = @ground.neighbors(cell)
      for earlier in [cell, west, east, north, south] {
        if estimates[earlier] == unreached and @ground.is_open[earlier] {
          estimates[earlier] = estimate
          queue.push(i32(earlier))
        }
      }

      area = @area_at[cell]
      if area != nowhere and estimates[area] == unreached {
        estimates[area] = estimate
        queue.push(area)
      }
    })
  }

  @estimates = estimates
  @visits_left = @visits.size / 16
}

// Leaves the way to that sink in `visits`.
fn Network.find_sink(edit self, start: End, least: Int) -> Cell? {
  if @estimates[start] == unreached { return none }
  if @search(start, least, @visits_left) is some(sink) { return sink }

  @measure(least)
  if @estimates[start] == unreached { return none }
  some(@search(start, least, @visits.size) else panic("exact estimates lead straight to a sink"))
}

// Orders loose ends by their estimates. It's one number, since that's much faster in a heap.
fn Network.rank(self, end: End) -> Int { (Int(@estimates[end]) << 32) | end }

// Always goes on from the loose end that seems nearest to a sink. Gives up after `max_visits`.
fn Network.search(edit self, start: End, least: Int, max_visits: Int) -> Cell? {
  @searches += 1
  var waiting = Heap<Int>(), visits = replace(edit @visits, []), found: Cell? = none
  visits[start] = Visit { search: @searches }
  waiting.push(@rank(start), (a, b) => a < b)
  for _ in 0..max_visits {
    end = (waiting.pop((a, b) => a < b) else break) & 0xffff_ffff
    @visits_left -= 1
    if @estimates[end] == 0 {
      found = end
      break
    }

    @each_way_on(end, cell => @each_feeder(cell, least, next => {
      if @estimates[next] != unreached and visits[next].search != @searches {
        visits[next] = Visit { search: @searches, from: i32(end), entered: i32(cell) }
        waiting.push(@rank(next), (a, b) => a < b)
      }
    }))
  }

  @visits = visits
  found
}

// Sends as much as fits along the way that the last search took, up to `most`, and returns that.
fn Network.take_over(edit self, sink: Cell, most: Int) -> Int {
  var ends = List<End>(), end = sink, amount = most
  while @visits[end].from != nowhere {
    ends.push(end)
    amount = min(amount, @share(@visits[end].entered, end))
    end = @visits[end].from
  }

  for feeder in ends {
    @hand_over(@visits[feeder].entered, feeder, @visits[feeder].from, amount)
  }

  amount
}

// ## Reading the answer

// The jam is all that the unsent loads can reach, and its cross-section is the cells that they can
// enter but not leave.
fn Network.jam(self) -> Jam {
  all_areas = List.filled_by(@areas.size, area => area)
  var queue = all_areas.filter(area => @unsent[area] > 0).map(area => @area_end(area)), done = 0
  var is_entered = List.filled(@spare.size, false), is_left = List.filled(@visits.size, false)
  for end in queue { is_left[end] = true }
  while done < queue.size {
    end = queue[done]
    done += 1
    @each_way_on(end, cell => if @ground.is_open[cell] and not is_entered[cell] {
      is_entered[cell] = true
      @each_feeder(cell, 1, next => if not is_left[next] {
        is_left[next] = true
        queue.push(next)
      })
    })
  }

  var width = 0
  for cell, was_entered in is_entered {
    if was_entered and not is_left[cell] { width += 1 }
  }

  Jam { areas: all_areas.filter(area => is_left[@area_end(area)]), width }
}

// Takes all that has been sent back out of the network, one stream at a time.
fn Network.take_streams(edit self) -> List<Stream> {
  var streams = List<Stream>(), is_on_walk = List.filled(@spare.size, false)
  for area, cells in @areas.map(it => it.cells) {
    start = @area_end(area)
    for first in cells {
      while @share(first, start) > 0 {
        walk = @follow(first, edit is_on_walk)
        streams.push(Stream { area, amount: @take_along(start, walk), walk })
      }
    }
  }

  streams
}

// Follows what has been sent from this cell to a sink, and takes out any that goes in a circle.
fn Network.follow(edit self, first: Cell, edit is_on_walk: [Bool]) -> List<Cell> {
  var walk: List<Cell> = [first]
  is_on_walk[first] = true
  while @busiest_step(walk[walk.size - 1]) is some(next) {
    if is_on_walk[next] {
      circle = walk.split_off(walk.find(next) else panic("the cell is on the walk"))
      _ = @take_along(circle[circle.size - 1], circle)
      for cell in circle { is_on_walk[cell] = false }
    }

    walk.push(next)
    is_on_walk[next] = true
  }

  for cell in walk { is_on_walk[cell] = false }
  walk
}

// Returns none in a sink, since nothing is sent past one.
fn Network.busiest_step(self, cell: Cell) -> Cell? {
  var busiest: Cell? = none, most: i32 = 0
  for slot, next in @ground.neighbors(cell) {
    sent = @fed[next][opposite(slot)]
    if sent > most { (busiest, most) = (next, sent) }
  }

  busiest
}

// Takes out as much as was sent from `start` along every step of the walk, and returns that.
fn Network.take_along(edit self, start: End, walk: [Cell]) -> Int {
  var amount = @share(walk[0], start)
  for i in 1..walk.size { amount = min(amount, @share(walk[i], walk[i - 1])) }
  for i, cell in walk {
    @hand_over(cell, if i == 0 { start } else { walk[i - 1] }, cell, amount)
  }

  amount
}
