// What's on show: the player's own performance, a past moment of it, a replay or a challenge.
import ./attempt { Attempt }
import ./challenges { ChallengeInKey }
import ./court { Court }
import ./hearing { Hearing }
import ./notes { Pitch }
import ./own
import ./performance { Event }
import ./scale { Scale }
import ./script

// The player's own performance, played again in another key and judged from the start.
pub data Replay { semitones: Int, hearing: Hearing }

// The challenge on show, and the attempt that's being made at it.
pub data ChallengeScene { in_key: ChallengeInKey, attempt: Attempt, is_demonstration: Bool = false }

// In a demonstration the page plays the answer too, so a win doesn't count.
pub fn ChallengeScene.is_won_by_player(self) -> Bool {
  @attempt.verdict == :won and not @is_demonstration
}

// `past` has a copy of the player's own performance, up to the moment that's being looked back at.
pub type Scene = free | past(Hearing) | replay(Replay) | challenge(ChallengeScene)

pub var scene = Scene.free

pub live court: Court = match @scene {
  :free => own.court
  :past(past) => past.court
  :replay(replay) => replay.hearing.court
  :challenge(shown) => shown.attempt.court()
}

// The scale that's numbered on the keys.
pub live ruling_scale: Scale? = scale.of(@court)

pub live replay: Replay? = if @scene is :replay(replay) { replay } else { none }
pub live is_looking_back = @scene is :past(_)

// A past moment stands still unless it's being listened to. No time passes, and no key sounds.
pub live is_standing_still = @is_looking_back and not script.is_playing

pub live sounding: List<Pitch> = if @is_standing_still { [] } else { @court.memory.keys_down }

// The past moment on show, as a count of events, unless it's the end of the performance.
pub live earlier_moment: Int? = match @scene {
  :past(past) if past.events.size < own.takes.current.hearing.events.size => past.events.size
  else => none
}

// The old scene's keys have to be let go first, so call this through session.stet.
pub fn show(take next: Scene) { @scene = next }

// Only the court that's on show hears an event.
pub fn hear(event: Event, is_by_player: Bool) {
  match edit @scene {
    :free => own.hear(event, is_by_player)
    :past(past) => past.hear(event)
    :replay(replay) => replay.hearing.hear(event)
    :challenge(shown) => shown.attempt.hear(event)
  }
}
