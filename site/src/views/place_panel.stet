// The choice of where to play, and what to do there.
import icons { Icon }
import widgets/tabs
import ../rules/chords { notes_of }
import ../rules/places { Place }
import ../state/harbor
import ../state/navigation { go_to }
import ../state/progress
import ../state/speaker
import ../state/tracing

// A trace's arrows would be mixed up with the hint's.
fn toggle_hint() {
  progress.toggle_hint()
  if progress.shows_hint { tracing.choose(none) }
}

fn let_sea_play(is_on: Bool) {
  harbor.let_sea_play(is_on)
  if is_on { speaker.wake() }
}

pub view PlacePanel() {
  <section class="place">
    <tabs.Tabs
      id="places"
      aria-label="Places"
      items={Place.all}
      selected={progress.place}
      on.select={go_to(value)}
    >
      view label(place) { <PlaceLabel place={place}/> }
    </tabs.Tabs>
    <tabs.Panel id="places" class="briefing">
      <h2>{progress.place.title}</h2>
      <p>{progress.setting.brief}</p>
      if progress.place == :open_harbor { <FreePlay/> } else { <Goal/> }
    </tabs.Panel>
  </section>
}

view PlaceLabel(place: Place) {
  live is_solved = progress.solved.has(place)

  if place == :open_harbor {
    "Free play"
  } else {
    <small class="study">"Study "</small>
    <span class="number" class.solved={@is_solved}>"{Int(place)}"</span>
    if @is_solved { <span class="sr-only">", solved"</span> }
  }
}

view FreePlay() {
  live unsolved = Place.all[1..].first_where(study => not progress.solved.has(study))

  <div class="choices">
    <label>
      <input
        type="checkbox"
        role="switch"
        checked={harbor.is_sea_playing}
        on.change={let_sea_play(checked)}
      />
      "Let the sea play"
    </label>
    if @unsolved is some(study) {
      <button class="small" on.click={go_to(study)}>"Try study {Int(study)}"</button>
    } else {
      <strong>"All six solved"</strong>
    }
  </div>
}

view Goal() {
  live notes = notes_of(progress.setting.goal)

  <div class="goal" class.met={progress.has_just_solved}>
    <p role="status">
      if progress.has_just_solved {
        <Icon name={icons.check}/>"You sounded " <strong>{@notes}</strong>
      } else if progress.setting.stopped is some(pipe) {
        "Sound "
        <strong>{@notes}</strong>
        " together, and no others, with {pipe.note()} unreachable."
      } else {
        "Sound " <strong>{@notes}</strong> " together, and no others."
      }
    </p>
    if not progress.has_just_solved {
      <button class="small" aria-pressed={progress.shows_hint} on.click={toggle_hint()}>
        "Hint"
      </button>
    } else if progress.place.next() is some(next) {
      <button class="small primary" on.click={go_to(next)}>"Next study"</button>
    } else {
      <button class="small primary" on.click={go_to(:open_harbor)}>"Play on"</button>
    }
  </div>
}
