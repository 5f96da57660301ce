// The button that plays the ruler's scale.
import icons { Icon }
import ./recital
import ./stage

pub view HearScale() {
  <button
    class="small hear-scale"
    class.still={stage.is_standing_still}
    aria-pressed={recital.is_playing}
    disabled={not recital.can_play}
    on.click={recital.toggle()}
  >
    <Icon name={if recital.is_playing { icons.square } else { icons.play }}/>
    "Hear the scale"
  </button>
}
