// The keyboard. Everything that a pointer can do in the harbor can be done from here.
import widgets/shortcuts { Command, Listener }
import ../rules/loops { Nudge, Shift }
import ../rules/paddle { Manner }
import ../rules/pipes { Pipe }
import ../rules/point { Point }
import ./harbor
import ./layout
import ./looping
import ./speaker
import ./steps
import ./tracing

pub type Action =
  | move(Point)
  | turn(Int)
  | push(Manner)
  | remove
  | trace(Pipe)
  | record
  | play
  | nudge(Nudge)
  | shift(Shift)
  | calm
  | let_go
  | undo
  | redo
  | mute

// These work while the focus is in the harbor, so that they're left to the buttons elsewhere.
pub const in_harbor: List<Command<Action>> = [
  Command { id: :move(Point { x: -1.0 }), label: "Move left", keys: "left" },
  Command { id: :move(Point { x: 1.0 }), label: "Move right", keys: "right" },
  Command { id: :move(Point { y: -1.0 }), label: "Move toward the wall", keys: "up" },
  Command { id: :move(Point { y: 1.0 }), label: "Move out to sea", keys: "down" },
  Command { id: :turn(-5), label: "Turn left", keys: "q" },
  Command { id: :turn(5), label: "Turn right", keys: "e" },
  Command { id: :push(:swell), label: "Push a swell", keys: "space" },
  Command { id: :push(:chop), label: "Flick for chop", keys: "f" },
  Command { id: :remove, label: "Remove the piece", keys: "delete" },
]

pub const anywhere: List<Command<Action>> = [
  Command { id: :record, label: "Record on or off", keys: "r" },
  Command { id: :play, label: "Play or stop the loop", keys: "p" },
  Command { id: :nudge(:earlier), label: "Move the stroke earlier", keys: "," },
  Command { id: :nudge(:later), label: "Move the stroke later", keys: "." },
  Command { id: :shift(:lower), label: "Move the stroke a pipe lower", keys: "[" },
  Command { id: :shift(:higher), label: "Move the stroke a pipe higher", keys: "]" },
  Command { id: :calm, label: "Calm the water", keys: "c" },
  Command { id: :let_go, label: "Let go of the piece, stroke or trace", keys: "escape" },
  Command { id: :undo, label: "Undo", keys: "mod+z" },
  Command { id: :redo, label: "Redo", keys: "mod+shift+z" },
  Command { id: :mute, label: "Sound on or off", keys: "m" },
]

const traces: List<Command<Action>> = Pipe.all.map(pipe => {
  Command { id: :trace(pipe), label: "Trace {pipe.note()}", keys: "{Int(pipe) + 1}" }
})

// A Mac's key that's marked "delete" is this one.
const backspace: Command<Action> = Command { id: :remove, label: "Remove", keys: "backspace" }

var listener = Listener()

pub fn press_in_harbor(event: KeyEvent) {
  if @listener.press(event, in_harbor + [backspace]) is some(action) { run_by_key(action, event) }
}

// Tabbing to the harbor itself takes up the paddle. Its focus wouldn't show that, since a press on
// a piece gives the harbor the focus too.
pub fn lift_in_harbor(event: KeyEvent) {
  if event.key == "Tab" and event.target_is_self { layout.select(none) }
}

pub fn press_anywhere(event: KeyEvent) {
  action = @listener.press(event, anywhere + traces) else return

  // These switch something on or off, so a held key would flutter it.
  if event.repeat and action is :trace(_) | :record | :play | :mute { return }
  run_by_key(action, event)
}

pub fn lift_anywhere(event: KeyEvent) { steps.release_key(event.key) }

// Enter repeats on a button too, and the clicks that it would make don't say that it's held.
pub fn press_on_button(event: KeyEvent, action: Action) {
  if event.key != "Enter" { return }
  event.prevent_default()
  run_by_key(action, event)
}

fn run_by_key(action: Action, event: KeyEvent) {
  // A key that's let go in another window is never reported.
  if not event.repeat { steps.release_key(event.key) }

  // A key that's held to move something is one step of Undo.
  if action is :move(_) | :turn(_) | :nudge(_) | :shift(_) {
    steps.within_hold(event.key, () => run(action))
  } else {
    run(action)
  }
}

// Moves and turns are for the selected piece, or for the paddle if there's none.
pub fn run(action: Action) {
  has_piece = layout.selected is not none
  match action {
    :move(offset) if has_piece => layout.move_selected(offset)
    :move(offset) => harbor.carry_paddle(harbor.paddle.position + offset * 3.0)
    :turn(degrees) if has_piece => layout.turn_selected(degrees)
    :turn(degrees) => harbor.turn_paddle(degrees)
    :push(manner) => push(manner)
    :remove => layout.remove_selected()
    :trace(pipe) => tracing.choose(pipe)
    :record => looping.toggle_recording()
    :play => looping.toggle_playing()
    :nudge(way) => looping.nudge_selected(way)
    :shift(way) => looping.shift_selected(way)
    :calm => harbor.calm()
    :let_go if has_piece => layout.select(none)
    :let_go if looping.selected is not none => looping.choose(none)
    :let_go => tracing.choose(none)
    :undo => steps.undo_change()
    :redo => steps.redo_change()
    :mute => speaker.toggle()
  }

  // The focus mustn't be left on a piece that's no longer selected.
  if has_piece and layout.selected is none { Window.focus("harbor") }
}

// The stroke ends where the paddle is, so it can be played again and again.
fn push(manner: Manner) {
  if harbor.paddle.is_moving() { return }
  speaker.wake()
  harbor.stroke(harbor.paddle.position, harbor.paddle.heading.degrees(), manner)
}
