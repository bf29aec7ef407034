import ./chords { Ear }
import ./organ { Organ }
import ./paddle { Paddle }

fn swell_solves(study: Place, pieces: [Piece], push: Stroke) -> Bool {
  var organ = Organ.calm(Chart(pieces)), paddle = Paddle(study.setting().floats), ear = Ear()
  paddle.stroke(push.end(), push.degrees, :swell)
  for _ in 0..600 {
    paddle.tick(edit organ)
    organ.tick()
    heard = organ.sounding()
    if ear.hear(heard) and study.is_solved_by(heard, organ.sea.chart) { return true }
  }

  false
}

test "each study's hint solves it, even for a hand that's a cell or two off" {
  set_time_limit(120s)
  study = each(Place.all[1..])
  setting = study.setting()
  hint = setting.hint else panic("a study has a hint")
  fixed = setting.pieces.filter(it => not it.kind.is_movable())
  expect hint.pieces.map(it => it.kind) == setting.pieces[fixed.size..].map(it => it.kind)
  expect setting.floats.has(hint.stroke.start()) and setting.floats.has(hint.stroke.end())

  slip = each(Point {}, Point { x: 1.5, y: 1.0 }, Point { x: -1.5, y: -1.0 })
  push = Stroke { ..hint.stroke, middle: hint.stroke.middle + slip }
  expect swell_solves(study, fixed + hint.pieces, push)
}

test "after the first study, the hint's stroke isn't enough until the pieces are moved" {
  study = each(Place.all[2..])
  setting = study.setting()
  hint = setting.hint else panic("a study has a hint")
  expect not swell_solves(study, setting.pieces, hint.stroke)
}

test "a study opens with a piece that was moved, unless that's a breakwater or of another kind" (
  place: Place,
  other: Piece,
) {
  given = place.setting().pieces
  for at, original in given {
    var stored = copy given
    stored[at] = Piece { ..other, kind: original.kind }
    expect place.restored(stored) == if original.kind == :breakwater { given } else { stored }

    if other.kind == original.kind { continue }
    stored[at] = other
    expect place.restored(stored) == if place == :open_harbor { stored } else { given }
  }
}

test "only the open harbor opens with a piece more or less" (place: Place, extra: Piece) {
  given = place.setting().pieces
  for stored in [given + [extra]] + given.map(lost => given.filter(it => it != lost)) {
    expect place.restored(stored) == if place == :open_harbor { stored } else { given }
  }
}
