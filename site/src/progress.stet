// Which challenges have been won, kept in the browser.
import json { Json }
import storage
import ./challenges { Challenge }
import ./stage

// These are names, so that a challenge can be retired without making the rest unreadable.
data Progress { won: List<Text> = [] }
Progress is Json

live saved = storage.slot("progress", Progress {})

pub live won: List<Challenge> =
  Challenge.all.filter(challenge => @saved.value.won.has(challenge.name))

live just_won: Challenge? = match stage.scene {
  :challenge(shown) if shown.is_won_by_player() => shown.in_key.challenge
  else => none
}

task save_win {
  run while @just_won is some(challenge)

  name: Text = challenge.name
  @saved.change(it => if not it.won.has(name) { it.won.push(copy name) })
}

// Once they've all been won, this is the first again.
pub fn first_unwon() -> Challenge {
  Challenge.all.first_where(challenge => not @won.has(challenge)) else :coup
}
