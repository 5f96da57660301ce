// The line of rulers, and the replay that shows it moving with the music.
import ./court { Reign }
import ./notes
import ./session { Echo }
import ./wording

// The slider's place is kept here, since its view goes while a challenge is showing.
var semitones = 3

live echo: Echo? = if session.scene is :echo(echo) { echo } else { none }

pub view Lineage() {
  live reigns = session.own_court.reigns

  <header>
    <h3>"The line of rulers"</h3>
    <button class="ghost small" on.click={session.start_over()}>"Start over"</button>
  </header>
  if session.can_bring_back {
    <button class="small" on.click={session.bring_back()}>"Bring back my performance"</button>
  }
  if @reigns.is_empty() {
    <p class="hint">"Nobody has been crowned yet."</p>
  } else {
    <div class="line">
      <ol aria-label="Rulers">
        for position, reign in @reigns key position {
          <li>
            <div class="own"><Ruler reign={reign}/></div>
            if @echo is some(replay) {
              <div class="echoed">
                if replay.hearing.court.reigns.get(position) is some(moved) {
                  <Ruler reign={moved}/>
                } else {
                  <span class="ruler"><b>"?"</b><small>"still to come"</small></span>
                }
              </div>
            }
          </li>
        }
      </ol>
    </div>
  }
  <Replay/>
}

view Ruler(reign: Reign) {
  <span class="ruler note-{reign.note}">
    <b>{wording.title(reign.note, reign.mode)}</b>
    <small>"note {reign.notes_played}, lead {reign.lead}"</small>
  </span>
}

view Replay() {
  <div class="replay">
    <input type="range" aria-label="Transpose" min="-12" max="12" value={edit @semitones}/>
    <button
      class="small"
      disabled={session.own_court.notes_played == 0}
      on.click={session.replay(@semitones)}
    >
      "Replay {wording.shift(@semitones)}"
    </button>
  </div>
  <p class="hint outcome">
    if @echo is some(replay) {
      "{outcome(replay)} "
      <button class="link" on.click={session.play_freely()}>"Back to my key"</button>
    } else {
      "Hear it all again in another key, and see who rules."
    }
  </p>
}

fn outcome(replay: Echo) -> Text {
  shift = wording.shift(replay.semitones)
  if session.is_playing_back { return "Replaying {shift}…" }

  reigns = session.own_court.reigns
  expected = reigns.map(reign => notes.moved(reign.note, replay.semitones))
  if replay.hearing.court.reigns.map(reign => reign.note) != expected {
    return "The rulers differ."
  }

  if reigns.is_empty() {
    "Nobody was crowned this time either."
  } else {
    "Every ruler came out {shift}."
  }
}
