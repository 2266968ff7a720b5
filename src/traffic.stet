// Finds ways for several areas to send their whole loads out, when each cell can carry only so
// much.
//
// It's Ford and Fulkerson's method, steered as in flow.stet. But a file there has its cells to
// itself, and here the areas share a cell in any proportion, as people do who take turns at a gap.
import ./geometry { Spot }
import ./grid { Cell, Grid, unreached }

// It has to send this much, from any of its cells.
pub data Area { cells: List<Cell>, load: Int }

// Some of an area's load, and the way that it takes to a sink. Areas are known by their positions.
pub data Stream { area: Int, amount: Int, walk: List<Spot> }

// Areas whose loads together are too much for their narrowest cross-section, which is this wide.
pub data Jam { areas: List<Int>, width: Int }

pub type Outcome = all_out(List<Stream>) | jammed(Jam)

// Of the groups whose loads are furthest over what their cross-sections carry, a jam has the
// smallest. If cells carry nothing, that's all the areas, and its width may be overstated.
// All the cells have to be open, and no two areas may share one.
pub fn route(ground: Grid, areas: [Area], sinks: [Cell], per_cell: Int) -> Outcome {
  require 0 <= per_cell < unlimited / 2

  var network = Network(ground, areas, sinks, per_cell)

  // Wide ways are filled first. Otherwise each sliver of room would lead to a stream of its own.
  var least = per_cell
  while least > 0 and network.unsent.any(amount => amount > 0) {
    network.fill(least)
    least = if least == 1 { 0 } else { least.ceil_div(4) }
  }

  if network.unsent.any(amount => amount > 0) { return :jammed(network.jam()) }
  :all_out(network.take_streams())
}

// A cell is two nodes, its entry and its exit, and the link between them has the cell's room. An
// exit is linked to its neighbors' entries, and an area to its cells' entries, without limit. What
// has been sent along a link is room in the other direction, since it can be sent some other way.
// Areas are numbered on from the last cell's nodes.
type Node = Int

fn entry(cell: Cell) -> Node { 2 * cell }
fn exit(cell: Cell) -> Node { 2 * cell + 1 }

// Cell 0 is outside the field, so nothing goes through it.
const nowhere: i32 = 0

const unlimited: i32 = 1 << 30

// For each of a node's links, the position of the link that leads back.
const way_back: [Int; 5] = [0, 2, 1, 4, 3]

// The other node of its own cell, and then those of the neighbors.
inline fn links(ground: Grid, node: Node) -> [Node; 5] {
  [west, east, north, south] = ground.neighbors(node >> 1)
  side = 1 - (node & 1)
  [node ^ 1, 2 * west + side, 2 * east + side, 2 * north + side, 2 * south + side]
}

type Network {
  ground: Grid,
  areas: List<Area>,
  sinks: List<Cell>,
  unsent: List<Int>,          // for each area
  room: List<[i32; 5]>,       // for each link of a cell's node
  area_at: List<i32>,         // the node of the area that can send from each cell
  begun: List<i32>,           // how much it does send from there
  estimates: List<i32> = [],  // how far each node was from a sink, when that was last measured
  visits_left: Int = 0,       // how much more searching it takes until measuring again is cheaper
  searches: i32 = 0,
  visits: List<Visit>,
}

// How the latest search to reach a node got there.
data Visit { search: i32 = 0, from: i32 = nowhere }

fn Network.new(ground: Grid, areas: [Area], sinks: [Cell], per_cell: Int) -> Network {
  size = ground.is_open.size
  var room = List.filled(2 * size, [i32(0); 5]), area_at = List.filled(size, nowhere)
  for cell, is_open in ground.is_open {
    if not is_open { continue }
    room[entry(cell)][0] = i32(per_cell)
    room[exit(cell)] = [0, unlimited, unlimited, unlimited, unlimited]
  }

  for i, area in areas {
    for cell in area.cells { area_at[cell] = i32(room.size + i) }
  }

  Network {
    ground,
    areas,
    sinks,
    unsent: areas.map(area => area.load),
    room,
    area_at,
    begun: List.filled(size, i32(0)),
    visits: List.filled(2 * size + areas.size, Visit {}),
  }
}

fn Network.area_node(self, area: Int) -> Node { @room.size + area }

fn Network.is_area(self, node: Node) -> Bool { node >= @room.size }

fn Network.way(self, from: Node, to: Node) -> Int {
  links(@ground, from).find(to) else panic("the nodes are linked")
}

fn Network.room_between(self, from: Node, to: Node) -> Int {
  if @is_area(from) { return unlimited }
  if @is_area(to) { @begun[from / 2] } else { @room[from][@way(from, to)] }
}

fn Network.send(edit self, from: Node, to: Node, amount: i32) {
  if @is_area(from) {
    @begun[to / 2] += amount
  } else if @is_area(to) {
    @begun[from / 2] -= amount
  } else {
    way = @way(from, to)
    @room[from][way] -= amount
    @room[to][way_back[way]] += amount
  }
}

// Calls `visit` with each node that this one has room to send `least` to.
inline fn Network.each_next(self, node: Node, least: Int, visit: fn(Node)) {
  if @is_area(node) {
    for cell in @areas[node - @room.size].cells { visit(entry(cell)) }
  } else {
    for way, next in links(@ground, node) {
      if @room[node][way] >= least { visit(next) }
    }

    if node % 2 == 0 and @begun[node / 2] >= least { visit(@area_at[node / 2]) }
  }
}

// Calls `visit` with each node that has room to send `least` to this one.
inline fn Network.each_previous(self, node: Node, least: Int, visit: fn(Node)) {
  if @is_area(node) {
    for cell in @areas[node - @room.size].cells {
      if @begun[cell] >= least { visit(entry(cell)) }
    }
  } else {
    for way, previous in links(@ground, node) {
      if @room[previous][way_back[way]] >= least { visit(previous) }
    }

    if node % 2 == 0 and @area_at[node / 2] != nowhere { visit(@area_at[node / 2]) }
  }
}

// ## Sending

// Sends all that it can along ways that have room for `least`.
fn Network.fill(edit self, least: Int) {
  if @unsent.all(amount => amount < least) { return }
  @measure(least)

  // An area that has no such way never gets one, so each needs only one turn.
  for area in 0..@areas.size {
    while @unsent[area] >= least and @find_sink(@area_node(area), least) is some(sink) {
      @unsent[area] -= @send_to(sink, @unsent[area])
    }
  }
}

// Makes the estimates exact, by searching backward from the sinks.
fn Network.measure(edit self, least: Int) {
  var estimates = List.filled(@visits.size, unreached)
  var queue = @sinks.map(sink => i32(exit(sink))), done = 0
  for node in queue { estimates[node] = 0 }
  while done < queue.size {
    node = queue[done]
    done += 1
    @each_previous(node, least, previous => if estimates[previous] == unreached {
      estimates[previous] = estimates[node] + 1
      queue.push(i32(previous))
    })
  }

  @estimates = estimates
  @visits_left = @visits.size / 8
}

// Leaves the way to that sink's exit in `visits`.
fn Network.find_sink(edit self, start: Node, least: Int) -> Node? {
  if @estimates[start] == unreached { return none }
  if @search(start, least, @visits_left) is some(sink) { return sink }

  @measure(least)
  if @estimates[start] == unreached { return none }
  some(@search(start, least, @visits.size) else panic("exact estimates lead straight to a sink"))
}

// Always goes on from the node that seems nearest to a sink. Gives up after `max_visits`.
fn Network.search(edit self, start: Node, least: Int, max_visits: Int) -> Node? {
  @searches += 1
  var waiting = Heap<(i32, i32)>(), visits = replace(edit @visits, []), found: Node? = none
  visits[start] = Visit { search: @searches }
  waiting.push((@estimates[start], i32(start)), (a, b) => a < b)
  for _ in 0..max_visits {
    (estimate, node) = waiting.pop((a, b) => a < b) else break
    @visits_left -= 1
    if estimate == 0 {
      found = node
      break
    }

    @each_next(node, least, next => {
      if @estimates[next] != unreached and visits[next].search != @searches {
        visits[next] = Visit { search: @searches, from: node }
        waiting.push((@estimates[next], i32(next)), (a, b) => a < b)
      }
    })
  }

  @visits = visits
  found
}

// Sends as much as fits along the way that the last search took. Returns how much that was.
fn Network.send_to(edit self, sink: Node, most: Int) -> Int {
  var nodes = List<Node>(), node = sink, amount = most
  while node != nowhere {
    nodes.push(node)
    node = @visits[node].from
  }

  for i in 1..nodes.size { amount = min(amount, @room_between(nodes[i], nodes[i - 1])) }
  for i in 1..nodes.size { @send(nodes[i], nodes[i - 1], i32(amount)) }
  amount
}

// ## Reading the answer

// The jam is all that the unsent loads can reach, and its cross-section is where they have to stop.
fn Network.jam(self) -> Jam {
  all_areas = List.filled_by(@areas.size, area => area)
  var queue = all_areas.filter(area => @unsent[area] > 0).map(area => @area_node(area)), done = 0
  var is_reached = List.filled(@visits.size, false)
  for node in queue { is_reached[node] = true }
  while done < queue.size {
    node = queue[done]
    done += 1
    @each_next(node, 1, next => if not is_reached[next] {
      is_reached[next] = true
      queue.push(next)
    })
  }

  Jam {
    areas: all_areas.filter(area => is_reached[@area_node(area)]),
    width: queue.count(node => {
      not @is_area(node)
        and node % 2 == 0
        and @ground.is_open[node / 2]
        and not is_reached[node + 1]
    }),
  }
}

// Takes all that has been sent back out of the network, one stream at a time.
fn Network.take_streams(edit self) -> List<Stream> {
  var streams = List<Stream>(), is_on_walk = List.filled(@begun.size, false)
  for area, cells in @areas.map(it => it.cells) {
    for first in cells {
      while @begun[first] > 0 {
        walk = @follow(first, edit is_on_walk)
        amount = @take_along(walk, @begun[first])
        @begun[first] -= amount
        streams.push(Stream { area, amount, walk: walk.map(cell => @ground.position(cell)) })
      }
    }
  }

  streams
}

// Follows what has been sent from this cell to a sink, and takes out anything that goes in a
// circle.
fn Network.follow(edit self, first: Cell, edit is_on_walk: [Bool]) -> List<Cell> {
  var walk: List<Cell> = [first]
  is_on_walk[first] = true
  while @busiest_step(walk[walk.size - 1]) is some(next) {
    if is_on_walk[next] {
      circle = walk.split_off(walk.find(next) else panic("the cell is on the walk"))
      _ = @take_along(circle + [next], unlimited)
      for cell in circle { is_on_walk[cell] = false }
    }

    walk.push(next)
    is_on_walk[next] = true
  }

  for cell in walk { is_on_walk[cell] = false }
  walk
}

// Returns none in a sink, since a search ends at the first that it comes to.
fn Network.busiest_step(self, cell: Cell) -> Cell? {
  var busiest: Cell? = none, most = 0
  for i, next in @ground.neighbors(cell) {
    sent = @room[entry(next)][way_back[i + 1]]
    if sent > most { (busiest, most) = (next, sent) }
  }

  busiest
}

// Takes out as much as was sent along every step of the walk, up to `most`, and returns that.
fn Network.take_along(edit self, walk: [Cell], most: i32) -> i32 {
  var amount = most
  for i in 1..walk.size {
    amount = min(amount, i32(@room_between(entry(walk[i]), exit(walk[i - 1]))))
  }

  for i in 1..walk.size { @send(entry(walk[i]), exit(walk[i - 1]), amount) }
  amount
}
