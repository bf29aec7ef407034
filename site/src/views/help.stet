// How to play.
import widgets/dialog
import widgets/shortcuts
import ../state/keys

const listed_keys = keys.in_harbor + keys.anywhere

pub view Help(on.close) {
  <dialog.Dialog class="help" aria-label="How to play" on.close={on.close()}>
    <header>
      <h2>"How to play"</h2>
      <button autofocus on.click={on.close()}>"Close"</button>
    </header>
    <div class="columns">
      <div class="stack">
        <p>
          "A sea organ sounds when waves drive the air out of pipes in the shore. A pipe sounds only "
          "while its water is rising fast enough, which is when its gauge passes the notch."
        </p>
        <p>
          <strong>"Push. "</strong>
          "Drag gently for a long swell, which plays chords. Flick for chop, which flutters in a "
          "pipe or two. The paddle stays inside the floats."
        </p>
        <p>
          <strong>"Steer. "</strong>
          "Waves bounce off stone and bend over sand. Drag a reef, or a sandbank's buoy, to move it, "
          "and then its knob to turn it."
        </p>
        <p>
          <strong>"Trace. "</strong>
          "Select a pipe, or press 1 to 8, to light the places that reach it best. The percentages "
          "are for one push on calm water."
        </p>
        <p>
          <strong>"By keyboard. "</strong>
          "Tab into the harbor to work the paddle, and on to a piece to move that."
        </p>
      </div>
      <shortcuts.Sheet commands={listed_keys}/>
    </div>
  </dialog.Dialog>
}
