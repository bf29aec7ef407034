import ./chart { Chart }
import ./organ { Organ }
import ./paddle { Manner, Mooring, Paddle }
import ./pieces { Piece }
import ./point { Point }

pub const anywhere = Mooring { left: 2.0, top: 6.0, right: 158.0, bottom: 94.0 }

// Makes one stroke on calm water, and lets `listen` see the organ after each tick.
pub fn play_stroke(
  pieces: [Piece],
  end: Point,
  degrees: F64,
  manner: Manner,
  ticks: Int,
  listen: fn(Organ),
) {
  var organ = Organ.calm(Chart(pieces))
  var paddle = Paddle(anywhere)
  paddle.stroke(end, degrees, manner)
  for _ in 0..ticks {
    paddle.tick(edit organ)
    organ.tick()
    listen(organ)
  }
}
