// The buttons that record and play the loop.
import icons { Icon }
import ../state/harbor
import ../state/looping

pub view LoopControls() {
  <div class="controls">
    <div role="group" aria-label="Play the loop">
      <button
        class="small record"
        aria-pressed={looping.looper.is_recording}
        on.click={looping.toggle_recording()}
      >
        <Icon name={icons.circle}/>
        "Record"
      </button>
      <button
        class="small play"
        disabled={looping.looper.kept.is_empty() and not looping.can_stop}
        on.click={looping.toggle_playing()}
      >
        <Icon name={if looping.can_stop { icons.square } else { icons.play }}/>
        if looping.can_stop { "Stop" } else { "Play" }
      </button>
      <button class="small" on.click={harbor.calm()}>"Calm the water"</button>
    </div>
  </div>
}
