// This place's loop, and what a player does with it.
import ../rules/chords { Chord }
import ../rules/looper { Looper }
import ../rules/loops { Detail, Edit, Loop, Nudge, Shift }
import ../rules/organ { Organ }
import ../rules/paddle { Paddle }
import ../rules/pipes { Pipe }
import ../rules/roll { Roll }
import ./harbor
import ./place_slots
import ./progress
import ./saved_loops
import ./speaker
import ./steps

live saved = place_slots.slots(
  saved_loops.form,
  on.outside_change: if value == progress.place { follow_other_tab() },
)

pub var looper = Looper.stopped(progress.setting.floats, @saved.get(progress.place))
pub var roll = Roll.blank()
pub var selected: Size? = none

// The way that the floats have just kept the selected stroke from going.
pub var refused_shift: Shift? = none

// A drag is one push, from its first movement until it's let go, whether or not that's kept.
var is_dragging = false

pub live can_stop = @looper.is_playing() or @looper.is_recording

// Call this on coming to another place, after stopping the loop in the one before.
pub fn start_afresh() {
  @looper = Looper.stopped(progress.setting.floats, @saved.get(progress.place))
  (@roll, @selected, @refused_shift) = (Roll.blank(), none, none)
}

// A drag is saved when it ends, and not at each move.
fn save() {
  if @looper.kept != @saved.get(progress.place) { @saved.set(progress.place, @looper.kept) }
}

fn follow_other_tab() {
  changed = @saved.get(progress.place)
  if changed == @looper.kept { return }
  steps.forget()
  make_ready_for(changed)
  @looper.follow_other_tab(changed)
}

// Choosing the stroke that's already selected lets go of it.
pub fn choose(chosen: Size?) {
  @selected = if chosen == @selected { none } else { chosen }
  @refused_shift = none
}

pub fn toggle_playing() {
  if @can_stop { return stop() }
  if @looper.kept.is_empty() { return }
  speaker.wake()
  harbor.make_way_for_loop()
  @looper.play()
  @roll = Roll.blank()
}

pub fn toggle_recording() {
  if not @can_stop { toggle_playing() }
  @looper.set_recording(not @looper.is_recording)
  @is_dragging = false
  save()
}

pub fn stop() {
  @looper.stop()
  save()
}

// The next three say what a person's paddle has just been set to do.
pub fn note_stroke(paddle: Paddle) {
  @is_dragging = false
  begin_push(paddle, is_drag: false)
  save()
}

pub fn note_drag(paddle: Paddle, is_push: Bool) {
  if @is_dragging { return @looper.follow_drag(paddle) }
  if not is_push { return }
  begin_push(paddle, is_drag: true)
  @is_dragging = true
}

pub fn note_carry() {
  @is_dragging = false
  if not @looper.is_making() { return }
  @looper.lift_paddle()
  save()
}

fn begin_push(paddle: Paddle, is_drag: Bool) {
  @refused_shift = none
  if not @looper.begin_push(paddle, is_drag) { return }
  newest = @looper.kept.strokes.size - 1
  steps.note_loop(@looper.kept.edited(:remove(newest)), :added(newest))
}

pub fn end_drag() {
  @looper.end_drag()
  save()
}

pub fn change(chosen: Edit) {
  changed = @looper.kept.edited_inside(chosen, @looper.floats) else {
    if chosen is :shift(_, way) { @refused_shift = way }
    return
  }

  if changed == @looper.kept { return }
  before = copy @looper.kept
  restore(changed, chosen.detail())
  steps.note_loop(before, chosen.detail())
}

pub fn nudge_selected(way: Nudge) {
  if @selected is some(at) { change(:nudge(at, way)) }
}

pub fn shift_selected(way: Shift) {
  if @selected is some(at) { change(:shift(at, way)) }
}

pub fn remove_selected() {
  if @selected is some(at) { change(:remove(at)) }
}

// This is also for Undo and Redo, so it isn't a step.
pub fn restore(restored: Loop, detail: Detail) {
  if restored == @looper.kept { return }
  make_ready_for(restored)
  @looper.revise(restored, detail)
  save()
}

// Lets go of whatever won't fit the loop once it has changed.
fn make_ready_for(changed: Loop) {
  if changed.strokes.size != @looper.kept.strokes.size { @selected = none }
  @refused_shift = none

  // What was heard on another length of lap would now be shown at the wrong times.
  if changed.is_empty() or changed.seconds != @looper.kept.seconds { @roll = Roll.blank() }
  @looper.end_drag()
}

pub fn tick(edit organ: Organ) {
  if @looper.is_playing() { @looper.tick(edit organ) }
}

// Call this after each tick. Pipes count once they have sounded together for long enough.
pub fn note_heard(sounding: [Pipe], has_just_counted: Bool) {
  playhead = @looper.playhead else return
  @roll.write(
    @looper.kept,
    playhead,
    sounding,
    if has_just_counted { Chord.made_by(sounding) } else { none },
  )
}
