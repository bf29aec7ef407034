import ./grid { cell_at }

fn unreachable(pieces: [Piece]) -> List<Text> {
  chart = Chart(pieces)
  Pipe.all.filter(pipe => not chart.can_reach(pipe)).map(pipe => pipe.note())
}

test "every pipe of an empty harbor can be reached" { expect unreachable([]).is_empty() }

test "a boulder in an inlet walls off that pipe alone" {
  pipe = each(Pipe.all)
  expect unreachable([Piece { kind: :boulder, x: pipe.middle(), y: 6 }]) == [pipe.note()]
}

test "a boulder that leaves a corner of the inlet open walls off nothing" {
  expect unreachable([Piece { kind: :boulder, x: Pipe.c4.middle() + 4, y: 6 }]).is_empty()
}

fn column_that_c4_follows(boulders: [pieces.Across]) -> Int? {
  Chart(boulders.map(x => Piece { kind: :boulder, x, y: 6 })).mouth(:c4).map(column_of)
}

test "a pipe follows the middle of its opening, or the nearest part that the sea reaches" {
  expect Pipe.c4.opening().map(column_of).sorted() == [68, 69, 70, 71, 72, 73]
  expect column_that_c4_follows([]) == 71
  expect column_that_c4_follows([75]) == 70
  expect column_that_c4_follows([74]) == 69
  expect column_that_c4_follows([68]) == 72
  expect column_that_c4_follows([71]) is none
}

test "a crescent against the wall shuts in two pipes, until it's pulled back" {
  expect unreachable([Piece { kind: :crescent, x: 80, y: 14 }]) == ["C4", "E4"]
  expect unreachable([Piece { kind: :crescent, x: 80, y: 19 }]).is_empty()
}

test "a reef that ends in an inlet walls off the bay beside it" {
  bay = [
    Piece { kind: :reef, x: Pipe.f3.middle(), y: 14, turn: 90 },
    Piece { kind: :reef, x: 10, y: 26 },
    Piece { kind: :reef, x: 24, y: 26 },
  ]

  // The sea still gets to the right end of F3's opening.
  expect unreachable(bay) == ["D3"]
}

test "a reef has no leak at any angle" {
  // This one is long enough to cut off the corner of the harbor, with the first pipe's inlet. From
  // 139 degrees on, its end covers the second pipe's opening too.
  turn = each(122..=148)
  walled_off = unreachable([Piece { kind: :breakwater, x: 16, y: 18, turn }])
  expect walled_off.join(" ") == if turn < 139 { "D3" } else { "D3 F3" }
}

test "a reef is stone along its length, and turns clockwise" {
  level = Chart([Piece { kind: :reef, x: 80, y: 50 }])
  expect level.solid[cell_at(92, 50)] and not level.solid[cell_at(97, 50)]
  expect level.solid[cell_at(80, 51)] and not level.solid[cell_at(80, 52)]

  turned = Chart([Piece { kind: :reef, x: 80, y: 50, turn: 45 }])
  expect turned.solid[cell_at(88, 58)] and not turned.solid[cell_at(88, 42)]
}

test "a sandbank is shallow, and is not stone" {
  chart = Chart([Piece { kind: :sandbank, x: 80, y: 50 }])
  expect chart.reached[cell_at(80, 50)] and chart.depth[cell_at(80, 50)] < 0.41
  expect 0.5 < chart.depth[cell_at(80, 60)] < 0.8 and chart.depth[cell_at(80, 68)] == 1.0
}

test "no piece can be put where it blocks the open sea or dries the harbor" (piece: Piece) {
  chart = Chart([piece])
  expect chart.reached[grid.open_sea] and chart.depth.all(depth => 0.39 < depth <= 1.0)
}

// How far a cell is from the middle line of a piece, worked out in the piece's own frame.
fn distance_from(piece: Piece, cell: Cell, half_length: F64, bow: F64) -> F64 {
  (x, y) = (F64(cell % 160 - piece.x) + 0.5, F64(cell / 160 - piece.y) + 0.5)
  turn = F64(piece.turn).to_radians()
  (along, aside) = (x * turn.cos() + y * turn.sin(), y * turn.cos() - x * turn.sin())
  if bow == 0.0 { return max(along.abs() - half_length, 0.0).hypot(aside) }
  var nearest = 1000.0
  for step in -40..=40 {
    share = F64(step) / 40.0
    nearest = min(nearest, (along - share * half_length).hypot(aside + share * share * bow))
  }

  nearest
}

fn depth_in_stone(piece: Piece, cell: Cell) -> F64 {
  if (cell % 160 - piece.x).abs() > 40 or (cell / 160 - piece.y).abs() > 40 { return -1.0 }
  match piece.kind {
    :reef => 2.2 - distance_from(piece, cell, 14.0, 0.0)
    :crescent => 2.2 - distance_from(piece, cell, 18.0, 10.0)
    :boulder => 5.0 - distance_from(piece, cell, 0.0, 0.0)
    :breakwater => 2.5 - distance_from(piece, cell, 30.0, 0.0)
    :sandbank => -1.0
  }
}

type Few = List<Piece> where it.size <= 4

test "a cell is stone just when it's shore or under a solid piece, however they overlap" (
  few: Few,
) {
  set_time_limit(120s)
  (chart, bare) = (Chart(few), Chart([]))
  for cell in 0..cell_count {
    inside = few.map(piece => depth_in_stone(piece, cell)).max() else -1.0
    if bare.solid[cell] or cell / 160 >= 96 {
      expect chart.solid[cell] == bare.solid[cell]
    } else if inside.abs() > 0.2 {
      // A crescent is really eight straight lengths, which stray up to that far from its curve.
      expect chart.solid[cell] == (inside > 0.0)
    }
  }
}

test "the shore is the wall and the rim, with an inlet six cells wide at each pipe" {
  solid = Chart([]).solid
  row_text = List.filled_by(grid.height, row => {
    List.filled_by(160, column => if solid[cell_at(column, row)] { "#" } else { "." }).join("")
  })

  for row, text in row_text {
    expect text == match row {
      0 | 1 | 115 => "#".repeat(160)
      2 | 3 => "#".repeat(8) + "######......######".repeat(8) + "#".repeat(8)
      else => "#" + ".".repeat(158) + "#"
    }
  }
}
