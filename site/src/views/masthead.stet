// The title, and the controls for the whole page.
import icons { Icon }
import ../state/speaker

pub view Masthead() {
  <header>
    <h1>"The Sea Wall Organ"</h1>
    <SoundButton/>
  </header>
}

view SoundButton() {
  <button
    class.primary={not speaker.is_on and not speaker.is_unavailable}
    disabled={speaker.is_unavailable}
    on.click={speaker.toggle()}
  >
    <Icon name={if speaker.is_on { icons.volume_2 } else { icons.volume_x }}/>
    if speaker.is_unavailable {
      "No sound here"
    } else if speaker.is_on {
      "Mute"
    } else {
      "Sound on"
    }
  </button>
}
