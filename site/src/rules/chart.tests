import ./grid { cell_at }

fn unreachable(pieces: [Piece]) -> List<Text> {
  chart = Chart(pieces)
  Pipe.all.filter(pipe => not chart.can_reach(pipe)).map(pipe => pipe.note())
}

test "every pipe of an empty harbor can be reached" { expect unreachable([]).is_empty() }

test "a boulder in an inlet walls off that pipe alone" {
  pipe = each(Pipe.all)
  expect unreachable([Piece { kind: :boulder, x: pipe.middle(), y: 6 }]) == [pipe.note()]
}

test "a boulder that leaves a corner of the inlet open walls off nothing" {
  expect unreachable([Piece { kind: :boulder, x: Pipe.c4.middle() + 4, y: 6 }]).is_empty()
}

test "a crescent against the wall shuts in two pipes, until it's pulled back" {
  expect unreachable([Piece { kind: :crescent, x: 80, y: 14 }]) == ["C4", "E4"]
  expect unreachable([Piece { kind: :crescent, x: 80, y: 19 }]).is_empty()
}

test "a reef has no leak at any angle" {
  // This one is long enough to cut off the corner of the harbor, with the first pipe's inlet. From
  // 143 degrees on, its end lies across the second inlet too.
  turn = each(122..=148)
  walled_off = unreachable([Piece { kind: :breakwater, x: 16, y: 18, turn }])
  expect walled_off.join(" ") == if turn < 143 { "D3" } else { "D3 F3" }
}

test "a reef is stone along its length, and turns clockwise" {
  level = Chart([Piece { kind: :reef, x: 80, y: 50 }])
  expect level.solid[cell_at(92, 50)] and not level.solid[cell_at(97, 50)]
  expect level.solid[cell_at(80, 51)] and not level.solid[cell_at(80, 52)]

  turned = Chart([Piece { kind: :reef, x: 80, y: 50, turn: 45 }])
  expect turned.solid[cell_at(88, 58)] and not turned.solid[cell_at(88, 42)]
}

test "a sandbank is shallow, and is not stone" {
  chart = Chart([Piece { kind: :sandbank, x: 80, y: 50 }])
  expect chart.reached[cell_at(80, 50)] and chart.depth[cell_at(80, 50)] < 0.41
  expect 0.5 < chart.depth[cell_at(80, 60)] < 0.8 and chart.depth[cell_at(80, 68)] == 1.0
}

test "no piece can be put where it blocks the open sea or dries the harbor" (piece: Piece) {
  chart = Chart([piece])
  expect chart.reached[grid.open_sea] and chart.depth.all(depth => 0.39 < depth <= 1.0)
}
