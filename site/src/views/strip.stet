// The lap from left to right: the chords that were heard, the pipes that sounded, and the strokes.
import ../rules/loops { Loop, Part, parts }
import ../rules/pipes { Pipe, pipe_count }
import ../rules/point
import ../state/looping

// How much of the strip's width a stroke's button takes, and a chord's name, in parts of the lap.
const button_width = parts / 10
const name_width = parts / 11

fn percent(part: Int) -> F64 { (100.0 * F64(part) / F64(parts)).round_to(2) }
fn time_of(kept: Loop, moment: Part) -> Text { "{kept.seconds_at(moment).round_to(2)} s" }

pub view Strip() {
  <section class="strip" aria-label="The lap">
    <ChordNames/>
    <ul class="notes" aria-hidden="true">
      for pipe in Pipe.all.reversed() { <li>{pipe.note()}</li> }
    </ul>
    <Lanes/>
    <Strokes/>
  </section>
}

view ChordNames() {
  live named = looping.roll.chords()
  live is_raised = raised(@named.map(((part, _)) => Int(part)))

  <ol class="names" aria-label="The latest lap's chords">
    for at, (part, chord) in @named key part {
      <li class.raised={@is_raised[at]} style.--at="{percent(part)}%">
        {chord.symbol}
        <span class="sr-only">" at {time_of(looping.looper.kept, part)}"</span>
      </li>
    }
  </ol>
}

// A name goes up a row if there's no room for it below, and more above.
fn raised(moments: [Int]) -> List<Bool> {
  var last_below = -parts, last_above = -parts
  moments.map(moment => {
    is_raised = moment - last_below < name_width and last_above < last_below
    if is_raised { last_above = moment } else { last_below = moment }
    is_raised
  })
}

view Lanes() {
  live seconds = looping.looper.kept.seconds

  <div class="lanes">
    <svg viewBox="0 0 {parts} {pipe_count}" preserveAspectRatio="none" aria-hidden="true">
      for pipe in Pipe.all {
        <g class="lane-{pipe.name}" transform="translate(0 {pipe_count - 1 - Int(pipe)})">
          for (from, to) in looping.roll.spans(pipe) key from {
            <rect x={from} y="0.1" width={to - from} height="0.8"/>
          }
        </g>
      }
    </svg>
    for quarter in 1..=4 {
      <small style.right="{100 - 25 * quarter}%">"{@seconds * quarter / 4} s"</small>
    }
    if looping.looper.playhead is some(playhead) {
      <div class="playhead" style.left="{percent(playhead)}%"></div>
    }
  </div>
}

// Each stroke has a line at its moment, which leads down to its button.
view Strokes() {
  live moments = looping.looper.kept.strokes.map(stroke => stroke.moment)
  live middles = spread(@moments)

  <div class="strokes" role="group" aria-label="Strokes">
    <svg viewBox="0 0 {parts} 10" preserveAspectRatio="none" aria-hidden="true">
      for at, moment in @moments key at {
        <path class.chosen={looping.selected == at} d="M {moment} 0 V 8.7 L {@middles[at]} 10"/>
      }
    </svg>
    for at, moment in @moments key at {
      time = time_of(looping.looper.kept, moment)
      <button
        class="plain"
        style.left="{percent(@middles[at] - button_width / 2)}%"
        style.width="{percent(button_width)}%"
        aria-label="Stroke {at + 1}, at {time}"
        aria-pressed={looping.selected == at}
        on.click={looping.choose(at)}
      >
        <strong>"{at + 1}"</strong>
        " "
        <small>{time}</small>
      </button>
    }
    <p role="status">
      if @moments.is_empty() and looping.looper.is_recording {
        "Waiting for your first push, which starts the loop."
      } else if @moments.is_empty() {
        "Press Record, and your pushes will repeat."
      }
    </p>
  </div>
}

// Puts the middle of each button near its moment, so that none covers another or leaves the strip.
fn spread(moments: [Part]) -> List<Int> {
  order = moments.sorted_indexes((a, b) => a < b)
  var middles = moments.map(moment => Int(moment))
  var least = button_width / 2, most = parts - button_width / 2
  for at in order {
    middles[at] = max(middles[at], least)
    least = middles[at] + button_width
  }

  for at in order.reversed() {
    middles[at] = min(middles[at], most)
    most = middles[at] - button_width
  }

  middles
}

// The selected stroke's path. This goes in the harbor's picture.
pub view StrokePath() {
  at = looping.selected else return
  stroke = looping.looper.kept.strokes.get(at) else return
  start = stroke.gesture.start.position
  path = point.path_through(stroke.gesture.path())

  <g class="stroke-path">
    <path class="outline" d={path}/>
    <path d={path}/>
    <circle cx={start.x} cy={start.y} r="2.3"/>
    <text x={start.x} y={start.y + 1.05}>"{at + 1}"</text>
  </g>
}
