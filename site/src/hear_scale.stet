// The button that plays the ruler's scale.
import icons { Icon }
import ./session
import ./stage

pub view HearScale() {
  <button
    class="small hear-scale"
    class.still={stage.is_standing_still}
    aria-pressed={session.is_reciting}
    disabled={not session.can_recite}
    on.click={session.toggle_recital()}
  >
    <Icon name={if session.is_reciting { icons.square } else { icons.play }}/>
    "Hear the scale"
  </button>
}
