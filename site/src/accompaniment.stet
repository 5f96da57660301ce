// The drone, which follows whoever is on the throne, and the controls for the sound.
import icons { Icon }
import ./notes { Pitch }
import ./session
import ./speaker { Speaker }

var is_drone_on = true
var volume = 80

live pitches: List<Pitch> = match session.court.ruler() {
  some(ruler) if @is_drone_on => speaker.drone_pitches(ruler, session.court.named_mode())
  else => []
}

task follow_ruler {
  restart on @pitches

  Speaker.drone(@pitches)
}

// A hidden tab's clock stops, so a tune would hang on one note. Nobody wants to hunt for the tab
// that's humming.
task follow_volume {
  restart on @volume, session.is_tab_visible

  // A page that's closing is hidden too, after a test's speaker has gone. It never gets past this.
  if not session.is_tab_visible { await sleep(10ms) }
  Speaker.set_volume(if session.is_tab_visible { @volume } else { 0 })
}

pub view SoundControls() {
  <label class="drone-switch">
    <input type="checkbox" role="switch" checked={edit @is_drone_on}/>
    "Drone"
  </label>
  <span class="volume">
    <Icon name={icons.volume_2}/>
    <input type="range" aria-label="Volume" min="0" max="100" value={edit @volume}/>
  </span>
}
