// The drone, which follows whoever is on the throne, and the controls for the sound.
import icons { Icon }
import ./notes { Pitch }
import ./speaker { Speaker }
import ./stage
import ./visibility

var is_drone_on = true
var volume = 80

live pitches: List<Pitch> = match stage.court.ruler() {
  some(ruler) if @is_drone_on => speaker.drone_pitches(ruler, stage.court.named_mode())
  else => []
}

task follow_ruler {
  restart on @pitches

  Speaker.drone(@pitches)
}

// This is only for the tests' sake, and is too short to hear. A page that's reloaded or closed is
// hidden first. By then a test's stand-in for the speaker has been disconnected, and calling it
// would panic and fail the test. With this delay, the page has gone before it makes the call.
// `setHidden` in test/studio/in_page.js waits for it, so change the two together.
const muting_delay = 10ms

// A hidden tab's clock stops, so a tune would hang on one note. Nobody wants to hunt for the tab
// that's humming.
task follow_volume {
  restart on @volume, visibility.is_tab_visible

  if not visibility.is_tab_visible { await sleep(muting_delay) }
  Speaker.set_volume(if visibility.is_tab_visible { @volume } else { 0 })
}

pub view SoundControls() {
  <label class="drone-switch">
    <input type="checkbox" role="switch" checked={edit @is_drone_on}/>
    "Drone"
  </label>
  <span class="volume">
    <Icon name={icons.volume_2}/>
    <input type="range" aria-label="Volume" min="0" max="100" value={edit @volume}/>
  </span>
}
