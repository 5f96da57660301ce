// The drone, which follows whoever is on the throne, and the controls for the sound.
import icons { Icon }
import ./notes { Pitch }
import ./session
import ./speaker { Speaker }

var is_drone_on = true
var is_tab_visible = true
var volume = 80

live pitches: List<Pitch> = match session.court.ruler() {
  some(ruler) if @is_drone_on and @is_tab_visible => {
    speaker.drone_pitches(ruler, session.court.cases[ruler].heard_mode())
  }
  else => []
}

task follow_ruler {
  restart on @pitches

  Speaker.drone(@pitches)
}

task follow_volume {
  restart on @volume

  Speaker.set_volume(@volume)
}

// Nobody wants to hunt for the tab that's humming.
task follow_tab {
  loop {
    await Window.wait_for(["visibilitychange"])
    @is_tab_visible = Window.is_visible()
  }
}

pub view SoundControls() {
  <label class="drone-switch">
    <input type="checkbox" role="switch" checked={edit @is_drone_on}/>
    "Drone"
  </label>
  <span class="volume">
    <Icon name={icons.volume_2}/>
    <input type="range" aria-label="Volume" min="0" max="100" value={edit @volume}/>
  </span>
}
