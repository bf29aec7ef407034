// Plays the organ through the browser's speakers.
import browser
import sound
import ../rules/synth { Synth }
import ./harbor

// A browser allows sound only after a press, so this is made at the first one.
var audio: AudioContext? = none
var is_muted = false

pub var is_unavailable = false
pub live is_on = @audio is not none and not @is_muted and not @is_unavailable

// Call this at each press, since a phone may have put the sound to sleep since the last.
pub fn wake() {
  if @is_muted { return }
  if not window.supports("AudioContext") {
    @is_unavailable = true
    return
  }

  if @audio is none { @audio = AudioContext() }
  if @audio is some(audio) and audio.state != :running { resume(audio) }
}

action resume(context: AudioContext) {
  overlap if running

  await context.resume() catch _ { @is_unavailable = true }
}

pub fn toggle() {
  @is_muted = @is_on
  wake()
}

task play {
  run while @is_on

  context = @audio else return
  rate = context.sample_rate
  var (node, synth) = await sound.keep(context, () => Synth(rate), Synth.fill, channels: 2) else {
    @is_unavailable = true
    return
  }

  node.connect(context.destination)
  loop {
    reported = harbor.ticks
    breaths = harbor.organ.breaths()
    await synth.run((edit it) => it.blow(breaths))

    await until harbor.ticks != reported
  }
}
