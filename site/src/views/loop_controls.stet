// The buttons that record, play and edit the loop.
import icons { Icon }
import ../rules/loops
import ../state/harbor
import ../state/looping
import ./hold_button { HoldButton }

pub view LoopControls() {
  <div class="controls">
    <div role="group" aria-label="Play the loop">
      <button
        class="small record"
        aria-pressed={looping.looper.is_recording}
        on.click={looping.toggle_recording()}
      >
        <Icon name={icons.circle}/>
        "Record"
      </button>
      <button
        class="small play"
        disabled={looping.looper.kept.is_empty() and not looping.can_stop}
        on.click={looping.toggle_playing()}
      >
        <Icon name={if looping.can_stop { icons.square } else { icons.play }}/>
        if looping.can_stop { "Stop" } else { "Play" }
      </button>
      <button class="small" on.click={harbor.calm()}>"Calm the water"</button>
    </div>
    <LapChoice/>
    <Edits/>
  </div>
}

view LapChoice() {
  <div class="segmented" role="group" aria-label="The lap's length" data-tip="The lap's length">
    for seconds in loops.laps {
      <button
        class="small"
        aria-label="Lap of {seconds} s"
        aria-pressed={looping.looper.kept.seconds == seconds}
        on.click={looping.change(:set_lap(seconds))}
      >
        "{seconds} s"
      </button>
    }
  </div>
}

view Edits() {
  live has_none = looping.selected is none

  <div role="group" aria-label="Change the strokes">
    for (way, label) in [(loops.Nudge.earlier, "Earlier"), (loops.Nudge.later, "Later")] key label {
      <HoldButton class="small" disabled={@has_none} does={:nudge(way)}>{label}</HoldButton>
    }
    for (way, label) in [(loops.Shift.lower, "Lower"), (loops.Shift.higher, "Higher")] key label {
      <HoldButton class="small" disabled={@has_none} does={:shift(way)}>{label}</HoldButton>
    }
    <button
      class="small icon"
      aria-label="Remove the stroke"
      data-tip="Remove the stroke"
      disabled={@has_none}
      on.click={looping.remove_selected()}
    >
      <Icon name={icons.trash_2}/>
    </button>
    <button
      class="small"
      aria-label="Clear the loop"
      disabled={looping.looper.kept.is_empty()}
      on.click={looping.change(:clear)}
    >
      "Clear"
    </button>
  </div>
}
