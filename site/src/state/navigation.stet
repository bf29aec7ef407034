// The page's change from one place to another.
import ../rules/places { Place }
import ./harbor
import ./layout
import ./looping
import ./progress
import ./tracing

pub fn go_to(place: Place) {
  if place == progress.place { return }

  // This saves the loop for the current place, so it has to come before that changes.
  looping.stop()
  progress.arrive_at(place)

  // These three read the new place. The harbor charts its pieces, so it comes after the layout.
  layout.start_afresh()
  looping.start_afresh()
  harbor.start_afresh()

  tracing.choose(none)
}
