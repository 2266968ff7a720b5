import random
import ./flow
import ./samples { crowded_plan }

// Each group's positions, but for the group of none.
fn groups_of(count: Int) -> List<List<Int>> {
  all = List.filled_by(count, i => i)
  List.filled_by((1 << count) - 1, bits => all.filter(i => ((bits + 1) >> i) % 2 == 1))
}

fn expect_all_out(
  ground: Grid,
  areas: [AreaLoad],
  sinks: [Cell],
  per_cell: Int,
  streams: [Stream],
) {
  var loads = Map<Cell, Int>()
  for stream in streams {
    cells = stream.walk
    expect areas[stream.area].cells.has(cells[0]) and sinks.has(cells[cells.size - 1])
    for i in 1..cells.size { expect ground.neighbors(cells[i - 1]).has(cells[i]) }
    for cell in cells { loads.get_or_insert(cell, 0) += stream.amount }
  }

  expect loads.all((cell, load) => ground.is_open[cell] and load <= per_cell)
  for i, area in areas {
    expect streams.filter(it => it.area == i).sum(it => it.amount) == area.load
  }
}

// The group that's furthest over what its width carries, and the smallest of several.
fn worst_jam(ground: Grid, areas: [AreaLoad], sinks: [Cell], per_cell: Int) -> Jam? {
  jams = groups_of(areas.size).map(group => {
    width = flow.narrowest(ground, sinks, group.flat_map(i => areas[i].cells)).cells.size
    (width * per_cell - group.sum(i => areas[i].load), Jam { areas: group, width })
  })

  jams.filter(it => it.0 < 0).min_by(it => (it.0, it.1.areas.size)).map(it => it.1)
}

test "all get out unless some group is too much for its width, whatever was sent before" {
  set_time_limit(120s)
  var (all_out, partly_jammed) = (0, 0)
  for seed in 0..600 {
    plan = crowded_plan(seed).layout
    ground = Grid.for_walking(plan)
    var rng = random.new(u64(seed)), latest = Traffic {}
    for turn in 0..3 {
      per_cell = 1 + rng.below([3, 100, 100_000_000][rng.below(3)])
      gates = plan.all_of(:gate).filter(_ => turn == 0 or rng.below(4) > 0)
      sinks = gates.flat_map(((_, gate)) => ground.cells_in(gate.rect))
      areas = plan.all_of(:crowd).map(((_, crowd)) => {
        AreaLoad { cells: ground.cells_in(crowd.rect), load: 1 + rng.below(3 * per_cell) }
      })

      found = latest.reroute(ground, areas, sinks, per_cell)
      expect (seed, found) == (seed, worst_jam(ground, areas, sinks, per_cell))
      if found is some(jam) {
        if jam.areas.size < areas.size { partly_jammed += 1 }
      } else {
        expect_all_out(ground, areas, sinks, per_cell, latest.streams)
        all_out += 1
      }
    }
  }

  expect all_out > 300 and partly_jammed > 90
}
