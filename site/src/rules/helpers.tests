import math { tau }
import ./chart { Chart }
import ./organ { Organ }
import ./paddle { Floats, Manner, Paddle }
import ./pieces { Piece }
import ./point { Point }

pub const anywhere = Floats { left: 2.0, top: 6.0, right: 158.0, bottom: 94.0 }

// Makes one stroke on calm water, and lets `listen` see the organ after each tick.
pub fn play_stroke(
  pieces: [Piece],
  end: Point,
  degrees: F64,
  manner: Manner,
  ticks: Int,
  listen: fn(Organ),
) {
  var organ = Organ.calm(Chart(pieces))
  var paddle = Paddle(anywhere)
  paddle.stroke(end, degrees, manner)
  for _ in 0..ticks {
    paddle.tick(edit organ)
    organ.tick()
    listen(organ)
  }
}

// Where a piece is at each tick of one shake, which goes 15 cells each way.
pub fn shaken(piece: Piece, ticks: Size) -> List<Piece> {
  List.filled_by(ticks, tick => {
    piece.moved_to(piece.position() + Point { y: 15.0 * (tau * F64(tick) / F64(ticks)).cos() })
  })
}
