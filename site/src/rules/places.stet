// The places to play in, which are the open harbor and six studies. A study asks for some pipes to
// sound together, with no others.
import json { Json }
import ./chart { Chart }
import ./paddle { Floats, Stroke }
import ./pieces { Kind, Piece }
import ./pipes { Pipe }
import ./point { Point }

pub table Place | title: Str {
  open_harbor   | "Open harbor"
  first_breath  | "First breath"
  unstopped     | "Unstopped"
  missing_third | "The missing third"
  bank_shot     | "Bank shot"
  burning_glass | "Burning glass"
  octave        | "The octave"
}

pub Place is Json

pub fn Place.next(self) -> Place? { Place.all.get(Int(self) + 1) }

pub data Setting {
  brief: Text,
  goal: List<Pipe> = [],
  // This pipe has to be unreachable, since merely falling silent first isn't the puzzle.
  stopped: Pipe? = none,
  floats: Floats = usual_floats,
  pieces: List<Piece> = [],
  hint: Hint? = none,
}

// One way to solve a study: where its movable pieces go, and then a swell to push.
pub data Hint { pieces: List<Piece> = [], stroke: Stroke }

const usual_floats = Floats { left: 3.0, top: 30.0, right: 157.0, bottom: 93.0 }

pub fn Place.setting(self) -> Setting {
  match self {
    :open_harbor => Setting {
      brief: "Drag gently toward the wall for a long swell, or flick for chop. Drag the reefs and sandbanks to steer the waves.",
      pieces: [piece(:reef, 28, 54, 55), piece(:sandbank, 124, 54, 0)],
    }
    :first_breath => Setting {
      brief: "Any three pipes in a row make a chord. Drag gently, straight at the middle one.",
      goal: [:c4, :e4, :g4],
      hint: Hint { stroke: stroke(89, 55, 0) },
    }
    :unstopped => Setting {
      brief: "Two pipes are walled off, and no wave passes through stone. Drag the crescent away.",
      goal: [:g4, :b4, :d5],
      pieces: [piece(:crescent, 134, 14, 0)],
      hint: Hint { pieces: [piece(:crescent, 60, 70, 0)], stroke: stroke(125, 55, 0) },
    }
    :missing_third => Setting {
      brief: "The pipe between these two likes to join in. Stop its mouth.",
      goal: [:a3, :e4],
      stopped: :c4,
      pieces: [piece(:boulder, 115, 50, 0)],
      hint: Hint { pieces: [piece(:boulder, 71, 6, 0)], stroke: stroke(71, 50, 0) },
    }
    :bank_shot => Setting {
      brief: "The paddle is moored behind a breakwater. Set the reef as a mirror, and push a swell at it.",
      goal: [:a3, :c4, :e4],
      floats: Floats { left: 104.0, top: 42.0, right: 157.0, bottom: 62.0 },
      pieces: [piece(:breakwater, 128, 36, 0), piece(:reef, 34, 76, 0)],
      hint: Hint { pieces: [piece(:reef, 72, 55, 40)], stroke: stroke(140, 53, 270) },
    }
    :burning_glass => Setting {
      brief: "Too little gets through the gap. Waves bend over shallows, so use the sandbank as a lens.",
      goal: [:a3, :c4],
      floats: Floats { left: 62.0, top: 70.0, right: 100.0, bottom: 94.0 },
      pieces: [28, 102, 150].map(x => piece(:breakwater, x, 22, 0))
        + [piece(:sandbank, 132, 62, 0)],
      hint: Hint { pieces: [piece(:sandbank, 66, 42, 90)], stroke: stroke(70, 82, 0) },
    }
    :octave => Setting {
      brief: "Make one swell reach both ends of the wall at the same moment, and nothing in between.",
      goal: [:d3, :d5],
      floats: Floats { left: 58.0, top: 56.0, right: 102.0, bottom: 93.0 },
      pieces: [
        piece(:breakwater, 80, 16, 0),
        piece(:sandbank, 28, 72, 0),
        piece(:reef, 132, 72, 0),
        piece(:reef, 132, 84, 0),
      ],
      hint: Hint {
        pieces: [
          piece(:sandbank, 29, 20, 60), piece(:reef, 133, 33, 120), piece(:reef, 143, 49, 70),
        ],
        stroke: stroke(71, 73, 15),
      },
    }
  }
}

// Whether these pipes solve the study, if they count while the harbor is as this chart has it.
pub fn Place.is_solved_by(self, heard: [Pipe], chart: Chart) -> Bool {
  // No push solves study 3 while the sea can reach C4.
  claim if self == :missing_third {
    result == (heard == [Pipe.a3, Pipe.e4] and not chart.can_reach(:c4))
  } else {
    result == (heard == @setting().goal)
  }

  setting = @setting()
  if setting.stopped is some(pipe) and chart.can_reach(pipe) { return false }
  heard == setting.goal
}

// The open harbor may have any pieces. A study has just its own, with its breakwaters in place.
pub fn Place.allows(self, pieces: [Piece]) -> Bool {
  if self == :open_harbor { return true }
  given = @setting().pieces
  Kind.all.all(kind => pieces.count(it => it.kind == kind) == given.count(it => it.kind == kind))
    and given.all(it => it.kind.is_movable() or pieces.has(it))
}

// The pieces that a place opens with, when these are what's stored for it.
pub fn Place.restored(self, stored: [Piece]) -> List<Piece> {
  spec given = @setting().pieces
  claim result == stored or result == given

  // Whatever is stored, a study neither gains nor loses a piece, and no breakwater has moved.
  claim if self != :open_harbor {
    every kind: Kind {
      result.count(it => it.kind == kind) == given.count(it => it.kind == kind)
    } and every it in given { it.kind != :breakwater or result.has(it) }
  }

  // A player's work is never thrown away, wherever they've slid or turned the other pieces.
  spec is_rearranged = stored.size == given.size and every at, it in given {
    if it.kind == :breakwater { stored[at] == it } else { stored[at].kind == it.kind }
  }

  claim if self == :open_harbor or is_rearranged { result == stored }

  if @allows(stored) { stored } else { @setting().pieces }
}

fn piece(kind: Kind, x: pieces.Across, y: pieces.Out, turn: pieces.Degrees) -> Piece {
  Piece { kind, x, y, turn }
}

fn stroke(x: Int, y: Int, degrees: Int) -> Stroke {
  Stroke { middle: Point { x: F64(x), y: F64(y) }, degrees: F64(degrees) }
}
