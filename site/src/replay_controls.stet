// The Transpose slider, the button that replays the performance, and how the replay came out.
import ./notes
import ./own
import ./script
import ./session
import ./stage { Replay }
import ./wording

// The slider's place is kept here, since its view goes while a challenge is showing.
var semitones = 3

pub view ReplayControls() {
  <div class="replay">
    <input type="range" aria-label="Transpose" min="-12" max="12" value={edit @semitones}/>
    <button
      class="small"
      disabled={own.court.notes_played == 0}
      on.click={session.start_replay(@semitones)}
    >
      "Replay {wording.shift(@semitones)}"
    </button>
  </div>
  <p class="hint outcome">
    if stage.replay is some(replay) {
      "{outcome(replay)} "
      <button class="link" on.click={session.play_freely()}>"Back to my key"</button>
    } else {
      "Hear it all again in another key, and see who rules."
    }
  </p>
}

fn outcome(replay: Replay) -> Text {
  shift = wording.shift(replay.semitones)
  if script.is_playing { return "Replaying {shift}…" }

  reigns = own.court.reigns
  expected = reigns.map(reign => notes.moved(reign.note, replay.semitones))
  if replay.hearing.court.reigns.map(reign => reign.note) != expected {
    return "The rulers differ."
  }

  if reigns.is_empty() {
    "Nobody was crowned this time either."
  } else {
    "Every ruler came out {shift}."
  }
}
