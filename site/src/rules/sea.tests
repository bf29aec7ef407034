import random
import ./grid { cell_at }
import ./helpers { shaken }
import ./pieces { Kind, Piece }

// A straight crest across the whole harbor at row 80, on its way to the sea wall.
fn crest_among(pieces: [Piece]) -> Sea {
  var sea = Sea.calm(Chart(pieces))
  for cell in 0..cell_count {
    away = F64(grid.row_of(cell) - 80) / 4.0
    sea.stir(cell, (-away * away).exp(), Point.toward(0.0), 1.0)
  }

  sea
}

fn run(edit sea: Sea, ticks: Int) {
  for _ in 0..ticks { sea.tick() }
}

fn crest_row(sea: Sea, column: Int) -> Int {
  rows = List.filled_by(grid.height, row => Int(row))
  rows.max_by(row => sea.level[cell_at(column, row)]) else panic("the grid has rows")
}

fn highest_at(edit sea: Sea, cell: Cell, ticks: Int) -> F64 {
  var highest = 0.0
  for _ in 0..ticks {
    sea.tick()
    highest = max(highest, sea.level[cell])
  }

  highest
}

test "a crest travels the way that it's pushed, at the speed of waves" {
  var sea = crest_among([])
  run(edit sea, 131)

  // That's 42 cells, less the one that so narrow a crest loses on a grid.
  expect crest_row(sea, 80) == 39
  expect sea.level[cell_at(80, 90)].abs() < 0.03
}

test "a crest comes back off the sea wall, and the open sea swallows it" {
  var sea = crest_among([])
  run(edit sea, 394)

  // That's 126 cells there and back, less what's lost to the grid and in the inlets.
  expect crest_row(sea, 80) == 51
  run(edit sea, 900)
  expect sea.level.all(level => level.abs() < 0.05)
}

test "a slanted reef sends a crest off to the side" {
  beside = cell_at(50, 50)
  var toward = crest_among([Piece { kind: :reef, x: 80, y: 50, turn: 45 }])
  var away = crest_among([Piece { kind: :reef, x: 80, y: 50, turn: 135 }])
  run(edit toward, 144)
  run(edit away, 144)
  expect highest_at(edit toward, beside, 79) > 0.35
  expect highest_at(edit away, beside, 79) < 0.2
}

test "a sandbank holds a crest back, and bends it to a focus" {
  var over_sand = crest_among([Piece { kind: :sandbank, x: 80, y: 55 }])
  var plain = crest_among([])
  run(edit over_sand, 105)
  run(edit plain, 105)
  expect crest_row(over_sand, 80) >= crest_row(plain, 80) + 7
  focus = cell_at(80, 22)
  expect highest_at(edit over_sand, focus, 144) > 1.3 * highest_at(edit plain, focus, 144)
}

test "nothing gets past a wall, until a gap is opened in it" {
  wall = [30, 80, 130].map(x => Piece { kind: :breakwater, x, y: 50 })
  var sea = crest_among(wall)
  run(edit sea, 118)
  expect sea.level[..cell_at(0, 52)].all(level => level == 0.0)
  sea.rechart(Chart(wall[1..]))
  sea.pour(cell_at(20, 55), 50.0)
  expect highest_at(edit sea, cell_at(20, 40), 79) > 0.1
}

// Waves of every length at once, so that any which can grow is there to be seen.
fn rough_among(pieces: [Piece]) -> Sea {
  var sea = Sea.calm(Chart(pieces)), dice = random.new(1)
  for cell in 0..cell_count { sea.pour(cell, dice.float() - 0.5) }
  sea
}

// What the equations would conserve on this grid, if there were no friction.
fn energy(sea: Sea) -> F64 {
  var total = 0.0
  for cell in 0..cell_count - width {
    total += sea.level[cell] * sea.level[cell]
    for (next, flow) in [(cell + 1, sea.east[cell]), (cell + width, sea.south[cell])] {
      depth = (sea.chart.depth[cell] + sea.chart.depth[next]) / 2.0
      total += flow * (flow / (wave_speed * wave_speed * depth) + sea.level[cell] - sea.level[next])
    }
  }

  total
}

type Few = List<Piece> where it.size <= 4

test "in any harbor, each tick takes a little energy from the water, and none adds any" (few: Few) {
  var sea = rough_among(few)
  for _ in 0..6 {
    before = energy(sea)
    sea.tick()
    expect 0.95 * before < energy(sea) < before
  }
}

test "rough water dies down, however fast a piece is shaken in it" {
  set_time_limit(120s)
  piece = Piece { kind: each(Kind.sandbank, Kind.reef), x: 80, y: 40 }

  // The shortest waves are pumped by a shake that takes about four ticks.
  charts = shaken(piece, each(2, 4, 15)).map(moved => Chart([moved]))
  var sea = rough_among([piece])
  for _ in 0..4 {
    before = energy(sea)
    for tick in 0..300 {
      sea.rechart(charts[tick % charts.size])
      sea.tick()
    }

    expect energy(sea) < 0.6 * before
  }
}
