test "each pipe is tuned to the note that it's named for" {
  expect Pipe.all.size == pipe_count
  expect Pipe.all.map(pipe => "{pipe.note()} {pipe.hertz().to_fixed(2)}") == [
    "D3 146.83", "F3 174.61", "A3 220.00", "C4 261.63",
    "E4 329.63", "G4 392.00", "B4 493.88", "D5 587.33",
  ]
}

test "a pipe is silent up to its threshold, and grows louder above it" {
  pipe = each(Pipe.all)
  breaths = [-5.0, 0.0, 1.0, 1.000001, 1.51, 3.01, 50.0].map(times => Int(pipe.breath(Column {
    level: times * pipe.threshold,
  })))

  expect breaths == [0, 0, 0, 1, 50, 100, 100]
}

test "a pipe falls silent under high water that has stopped rising" {
  var column = Column {}.following(:c4, 1.0)
  expect Pipe.c4.breath(column) > 0
  for _ in 0..90 { column = column.following(:c4, 1.0) }
  expect column.level > 0.99 and Pipe.c4.breath(column) == 0
}
