import ./pieces { Piece }

test "a pipe that's shut in during a trough stays silent" {
  var organ = Organ.calm(Chart([]))
  grid.each_cell_near(
    grid.center_of(Pipe.c4.opening()[0]),
    15.0,
    cell => organ.stir(cell, -1.0, Point {}, 1.0),
  )
  for _ in 0..30 { organ.tick() }
  expect organ.column(:c4).level < -0.5
  organ.rechart(Chart([Piece { kind: :boulder, x: Pipe.c4.middle(), y: 6 }]))
  organ.tick()
  expect organ.column(:c4).rise() == 0.0 and organ.sounding().is_empty()
}
