// Makes the pipes' sound, a sample at a time. This runs on the browser's audio thread.
import math { pi, tau }
import ./pipes { Breath, Pipe, pipe_count }

// A voice goes from its loudest to silence in this many seconds. Any faster, and it would click.
const fade_seconds = 0.025

// If the page stops reporting, as a hidden tab does, the water has stopped too, so the pipes stop.
const stale_seconds = 0.15

type Voice {
  pipe: Pipe,
  breath: Breath = 0,
  // This follows the breath, from 0 to 1.
  loudness: F64 = 0.0,
  // In cycles.
  phase: F64 = 0.0,
  // A ringing filter, which turns plain noise into air that whistles at the pipe's pitch.
  whistle: F64 = 0.0,
  whistle_lag: F64 = 0.0,
}

fn Voice.next_sample(edit self, seconds: F64, cycles: F64, noise: F64) -> F64 {
  claim @pipe == old @pipe and @breath == old @breath

  // With no breath, a voice fades at a rate that ends it in 25 ms, and then it's silent.
  claim if 0.0 <= old @loudness <= 1.0 and 0.0 < seconds <= 1.0 {
    loudest = if @breath == 0 { max(old @loudness - seconds / 0.025, 0.0) } else { 1.0 }
    0.0 <= @loudness <= loudest
  }

  claim if @loudness == 0.0 { result == 0.0 }

  wanted = F64(@breath) / 100.0
  step = seconds / fade_seconds
  @loudness = if wanted > @loudness {
    min(@loudness + step, wanted)
  } else {
    max(@loudness - step, wanted)
  }

  if @loudness == 0.0 { return 0.0 }

  @phase = (@phase + cycles).floor_mod(1.0)
  @whistle_lag += tau * cycles * @whistle
  @whistle += tau * cycles * (noise - @whistle_lag - 0.06 * @whistle)
  (flue_tone(tau * @phase, @loudness) + 0.3 * @whistle + 0.02 * noise) * @loudness
}

// The harder a pipe is blown, the more of its overtones speak.
fn flue_tone(angle: F64, loudness: F64) -> F64 {
  overtones = 0.4 * (2.0 * angle).sin()
    + 0.3 * (3.0 * angle).sin()
    + loudness * (0.14 * (4.0 * angle).sin() + 0.09 * (5.0 * angle).sin())
  angle.sin() + (0.35 + 0.65 * loudness) * overtones
}

pub type Synth {
  seconds_a_sample: F64,
  voices: List<Voice>,
  seconds_since_blown: F64 = 0.0,
  noise_state: u32 = 1,
}
  // Each pipe has one voice, which is never given to another.
  claim @voices.size == pipe_count and every pipe: Pipe { @voices[Int(pipe)].pipe == pipe }

pub fn Synth.new(samples_a_second: F64) -> Synth {
  claim every voice in result.voices { voice.breath == 0 and voice.loudness == 0.0 }

  Synth { seconds_a_sample: 1.0 / samples_a_second, voices: Pipe.all.map(pipe => Voice { pipe }) }
}

// Takes a breath for each pipe, from left to right.
pub fn Synth.blow(edit self, breaths: [Breath]) {
  require breaths.size == pipe_count

  claim every pipe: Pipe {
    at = Int(pipe)
    identical(@voices[at], Voice { ..(old @voices)[at], breath: breaths[at] })
  }

  @seconds_since_blown = 0.0
  for edit voice in @voices { voice.breath = breaths[Int(voice.pipe)] }
}

// Adds to a silent block, whose samples are for the left ear and the right in turn.
pub fn Synth.fill(edit self, edit block: [F32]) {
  // No voice gets breath from anywhere but `blow`, or keeps it once the page has gone quiet.
  claim every at, voice in @voices {
    voice.breath
      == if old @seconds_since_blown > stale_seconds { 0 } else { (old @voices)[at].breath }
  }

  if @seconds_since_blown > stale_seconds { @blow([0; pipe_count]) }
  @seconds_since_blown += @seconds_a_sample * F64(block.size / 2)

  for edit voice in @voices {
    cycles = voice.pipe.hertz() * @seconds_a_sample

    // Each pipe is heard from its own place along the wall.
    bearing = (0.2 + 0.6 * F64(Int(voice.pipe)) / F64(pipe_count - 1)) * pi / 2.0
    (left, right) = (0.2 * bearing.cos(), 0.2 * bearing.sin())
    for at in 0..block.size / 2 {
      sample = voice.next_sample(@seconds_a_sample, cycles, next_noise(edit @noise_state))
      block[2 * at] += F32(sample * left)
      block[2 * at + 1] += F32(sample * right)
    }
  }

  // A full chord is rounded off, and so is never clipped.
  for edit sample in block { sample = sample.tanh() }
}

fn next_noise(edit state: u32) -> F64 {
  state = state *% 1_664_525 +% 1_013_904_223
  F64(state) / 2_147_483_648.0 - 1.0
}
