const rate = 48_000.0

// The left ear's samples over this many hundredths of a second. With `breaths`, the page keeps
// reporting them.
fn listen(edit synth: Synth, breaths: List<Breath>?, hundredths: Int) -> List<F64> {
  var heard = List<F64>()
  for _ in 0..hundredths {
    if breaths is some(latest) { synth.blow(latest) }
    var block = [F32(0.0); 960]
    synth.fill(edit block)
    for at in 0..480 { heard.push(F64(block[2 * at])) }
  }

  heard
}

fn only(pipe: Pipe, breath: Breath) -> List<Breath> {
  Pipe.all.map(other => if other == pipe { breath } else { 0 })
}

fn strength_at(samples: [F64], hertz: F64) -> F64 {
  var sine = 0.0, cosine = 0.0
  for at, sample in samples {
    sine += sample * (tau * hertz * F64(at) / rate).sin()
    cosine += sample * (tau * hertz * F64(at) / rate).cos()
  }

  2.0 * sine.hypot(cosine) / F64(samples.size)
}

test "a pipe sounds its own note, however hard it's blown" {
  pipe = each(Pipe.all)
  var synth = Synth(rate)
  samples = listen(edit synth, only(pipe, each(10, 100)), 30)
  keys = List.filled_by(48, at => 40 + at)
  loudest = keys.max_by(key => strength_at(samples, 440.0 * (F64(key - 69) / 12.0).exp2()))
  expect loudest == pipe.key()
}

test "a pipe is in tune to within ten cents, at either of the usual sample rates" {
  (pipe, samples_a_second) = (each(Pipe.all), each(44_100.0, 48_000.0))
  var synth = Synth(samples_a_second)
  samples = listen(edit synth, only(pipe, 100), 100)
  in_tune = 440.0 * (F64(pipe.key() - 69) / 12.0).exp2() * rate / samples_a_second
  for cents in [-20.0, 20.0] {
    expect strength_at(samples, in_tune) > strength_at(samples, in_tune * (cents / 1200.0).exp2())
  }

  expect strength_at(samples, in_tune) > 0.05
}

test "a pipe is silent without breath, and within 25 ms of losing it" {
  var synth = Synth(rate)
  expect listen(edit synth, only(:a3, 0), 5).all(sample => sample == 0.0)
  expect strength_at(listen(edit synth, only(:a3, 100), 20), 220.0) > 0.1
  expect listen(edit synth, only(:a3, 0), 10)[1200..].all(sample => sample == 0.0)
}

test "whatever has been played, both ears are silent 25 ms after the last breath" (
  played: List<[Breath; pipe_count]>,
) {
  var synth = Synth(rate)
  for breaths in played { _ = listen(edit synth, breaths[..], 1) }
  synth.blow([0; pipe_count])
  var block = [F32(0.0); 4000]
  synth.fill(edit block)
  expect block[2 * 1200..].all(sample => sample == 0.0)
}

test "the pipes stop when the page stops reporting" {
  var synth = Synth(rate)
  _ = listen(edit synth, only(:a3, 100), 10)
  expect listen(edit synth, none, 30)[9_000..].all(sample => sample == 0.0)
}

test "all the pipes at once neither clip nor click" {
  var synth = Synth(rate)
  samples =
    listen(edit synth, List.filled(pipe_count, 100), 50) + listen(edit synth, only(:a3, 0), 5)
  expect samples.all(sample => sample.abs() < 0.95)
  for at in 1..samples.size { expect (samples[at] - samples[at - 1]).abs() < 0.12 }
}
