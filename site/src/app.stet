import site
import widgets/tooltips
import ./rules/ocean
import ./rules/organ { Organ }
import ./rules/paddle { Paddle }
import ./rules/sea { Sea }
import ./rules/trace { Trace }
import ./state/keys
import ./state/speaker
import ./views/chord_book { ChordBook }
import ./views/heard { Heard }
import ./views/loop_controls { LoopControls }
import ./views/masthead { Masthead }
import ./views/place_panel { PlacePanel }
import ./views/stage { Stage }
import ./views/strip { Strip }
import ./views/toolbar { Toolbar }
import ./views/trace_panel { TracePanel }
import ./views/wall { Wall }

// Trying out a trace's strokes is several times as fast in Wasm.
const config = site.Config { wasm: ["site/src/rules/spots"] }

// Nothing else on the page can start a wave, so the claims on these cover them all.
claim never uses Organ.stir except [Paddle.push, ocean.roll_in]
claim never uses Sea.stir except [Organ.stir]
claim never uses Sea.pour except [Trace.advance]

view Page() {
  <main class="dark" on.keydown={keys.press_anywhere(event)} on.keyup={keys.lift_anywhere(event)}>
    <Masthead/>
    <div class="instrument">
      // A mouse may start sound as it presses, and a finger only as it lifts.
      <div
        class="scene"
        on.pointerdown={if not event.touch { speaker.wake() }}
        on.pointerup={speaker.wake()}
      >
        <Wall><Heard/></Wall>
        <Stage/>
      </div>
      <Strip/>
      <LoopControls/>
      <Toolbar/>
    </div>
    <aside>
      <PlacePanel/>
      <TracePanel/>
      <ChordBook/>
    </aside>
    <tooltips.Tooltips/>
  </main>
}
