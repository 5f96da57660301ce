// The buttons that play and stop the four tunes.
import icons { Icon }
import ./script
import ./session
import ./tunes { Tune }

pub view TunePicker() {
  <h3>"Play anything you like, or listen to a tune"</h3>
  <div class="tunes">
    for tune in Tune.all {
      is_playing = script.tune == tune
      <button
        class="plain tile"
        aria-pressed={is_playing}
        aria-label={tune.title}
        on.click={if is_playing { session.play_freely() } else { session.play_tune(tune) }}
      >
        <Icon name={if is_playing { icons.square } else { icons.play }}/>
        <span>{tune.title}<small>{tune.remark}</small></span>
      </button>
    }
  </div>
}
