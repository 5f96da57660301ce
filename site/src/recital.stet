// Plays the ruler's scale for "Hear the scale". It's kept apart from the script, since no court may
// hear it.
import ./hearing { Hearing }
import ./notes { Pitch }
import ./scale { Recital }
import ./script
import ./speaker { Speaker }
import ./stage

var current: Recital? = none

pub live pitch: Pitch? = @current?.pitch()
pub live is_playing = @current is not none

pub live can_play =
  stage.ruling_scale is not none and stage.sounding.is_empty() and not script.is_playing

// The scale that's playing is the one on the keys, and no key or script plays along with it.
tested claim if @current is some(playing) { stage.ruling_scale == playing.scale and @can_play }

// Every change comes through here, so that no note is left sounding.
fn change_to(next: Recital?) {
  claim never uses Hearing.hear

  last = @pitch
  @current = next
  if @pitch == last { return }
  if last is some(pitch) { Speaker.release(pitch) }
  if @pitch is some(pitch) { Speaker.press(pitch) }
}

pub fn toggle() {
  claim never uses Hearing.hear

  if @is_playing {
    stop()
  } else if @can_play {
    change_to(stage.ruling_scale.map(shown => Recital(shown)))
  }
}

pub fn tick() { change_to(@current?.after_tick()) }

pub fn stop() { change_to(none) }

pub fn stop_if_keys_are_renumbered() {
  if @current is some(playing) and stage.ruling_scale != playing.scale { stop() }
}
