// The title, and the controls for the whole page.
import icons { Icon }
import ../state/speaker
import ./help { Help }

pub view Masthead() {
  var shows_help = false

  <header>
    <h1>"The Sea Wall Organ"</h1>
    <button class="ghost" aria-label="How to play" on.click={@shows_help = true}>
      <Icon name={icons.circle_question_mark}/>
      <span class="wide-only">"How to play"</span>
    </button>
    <SoundButton/>
  </header>
  if @shows_help { <Help on.close={@shows_help = false}/> }
}

view SoundButton() {
  <button
    class.primary={not speaker.is_on and not speaker.is_unavailable}
    disabled={speaker.is_unavailable}
    on.click={speaker.toggle()}
  >
    <Icon name={if speaker.is_on { icons.volume_2 } else { icons.volume_x }}/>
    if speaker.is_unavailable {
      "No sound here"
    } else if speaker.is_on {
      "Mute"
    } else {
      "Turn on sound"
    }
  </button>
}
