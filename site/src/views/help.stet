// How to play.
import widgets/dialog
import widgets/shortcuts
import ../state/keys
import ../state/steps

const listed_keys = keys.in_harbor + keys.anywhere

pub view Help(on.close) {
  <dialog.Dialog class="help" aria-label="How to play" on.close={on.close()}>
    <header>
      <h2>"How to play"</h2>
      <button autofocus on.click={on.close()}>"Close"</button>
    </header>
    <div class="columns">
      <div class="stack">
        <p>
          "A sea organ sounds when waves drive the air out of pipes in the shore. A pipe sounds only "
          "while its water is rising fast enough, which is when its gauge passes the notch."
        </p>
        <p>
          <strong>"Push. "</strong>
          "Drag gently for a long swell, which plays chords. Flick for chop, which flutters in a "
          "pipe or two. The paddle stays inside the floats."
        </p>
        <p>
          <strong>"Steer. "</strong>
          "Waves bounce off stone and bend over sand. Drag a reef, or a sandbank's buoy, to move it, "
          "and then its knob to turn it."
        </p>
        <p>
          <strong>"Trace. "</strong>
          "Select a pipe, or press 1 to 8, to light the places that reach it best. The percentages "
          "are for one push on calm water."
        </p>
        <p>
          <strong>"Loop. "</strong>
          "While Record is on, each push is kept, and a ghost paddle repeats it on every lap. A loop "
          "holds eight strokes, of up to 3 seconds each, and each place has its own. Play starts it "
          "on calm water, and you can go on pushing, tracing and steering. Calm the water clears "
          "the waves, and stops nothing."
        </p>
        <p>
          <strong>"Edit. "</strong>
          "The strip shows the lap, which is 4, 8 or 16 seconds, and what sounded in it. Select a "
          "stroke there to see its path, to remove it, or to move it Earlier or Later by sixteenths "
          "of the lap. Lower and Higher move it one pipe to the left or the right, if it then fits "
          "inside the floats. Undo takes back any stroke or edit, up to {steps.most_steps} steps. A "
          "drag or a held key is one step."
        </p>
        <p>
          <strong>"By keyboard. "</strong>
          "Tab into the harbor to work the paddle, and on to a piece to move that. The strokes come "
          "next, and Enter selects one."
        </p>
      </div>
      <shortcuts.Sheet commands={listed_keys}/>
    </div>
  </dialog.Dialog>
}
