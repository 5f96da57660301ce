// The line of rulers, why each was crowned, and the replay that shows it moving with the music.
import page
import ./court { Reign }
import ./notes
import ./own
import ./reasons { Coronation }
import ./script
import ./session
import ./stage { Replay }
import ./wording

// The slider's place is kept here, since its view goes while a challenge is showing.
var semitones = 3

live replay: Replay? = if stage.scene is :replay(replay) { replay } else { none }

// The position of the one that ruled at the moment that's being looked back at.
live marked: Int? = if stage.is_looking_back and stage.court.ruler() is not none {
  stage.court.reigns.size - 1
} else {
  none
}

live coronation: Coronation? = match stage.scene {
  :past(past) if stage.is_standing_still => reasons.of(past)
  else => none
}

// So many rulers fit in the line's box at any width.
const short_line = 6

// A longer line scrolls to the marked ruler, and back to the newest at the return to now. Only the
// line may move, and not the page, since a finger may be on the slider.
task follow_mark {
  run while own.court.reigns.size > short_line
  restart on @marked, stage.is_looking_back

  await next_draw()
  (some(frame), some(line)) = (page.rect("#line"), page.rect("#line ol")) else return
  mark = page.rect("#line [aria-current=true]")
  if mark is some(box) and frame.y <= box.y <= frame.y + frame.height - box.height { return }

  // The line is scrolled from its end, and a moment with no ruler is before its start.
  from_end = match mark {
    some(box) => line.y + line.height - box.y - (frame.height + box.height) / 2.0
    none => if stage.is_looking_back { line.height } else { 0.0 }
  }

  Window.scroll("line", 0, (-from_end).to_int() else panic("a distance is a number"))
}

// On a phone, the reasons would be behind the keyboard.
fn explain(position: Int) {
  session.look_at_coronation(position)
  Window.scroll_into_view("reasons")
}

pub view Lineage() {
  live reigns = own.court.reigns

  <header>
    <h3>"The line of rulers"</h3>
    <button class="ghost small" on.click={session.start_over()}>"Start over"</button>
  </header>
  <SetAside/>
  if @reigns.is_empty() {
    <p class="hint">"Nobody has been crowned yet."</p>
  } else {
    <div id="line" class="line" class.past={stage.is_looking_back}>
      <ol aria-label="Rulers">
        for position, reign in @reigns key position {
          <li>
            <div class="own">
              <button
                class="plain"
                aria-current={if @marked == position { "true" } else { none }}
                on.click={explain(position)}
              >
                <Ruler reign={reign}/>
              </button>
            </div>
            if @replay is some(replay) {
              <div class="replayed">
                if replay.hearing.court.reigns.get(position) is some(moved) {
                  <Ruler reign={moved}/>
                } else {
                  <span class="ruler"><b>"?"</b><small>"still to come"</small></span>
                }
              </div>
            }
          </li>
        }
      </ol>
    </div>
  }
  if @coronation is some(shown) { <Why shown={shown}/> }
  <ReplayControls/>
}

view SetAside() {
  if not own.aside.is_empty() {
    <button class="small" on.click={session.bring_back(0)}>"Bring back my performance"</button>
  }
  if own.aside.size > 1 {
    <div class="earlier" role="group" aria-label="Bring back an earlier performance">
      for position in 1..own.aside.size {
        <button class="small" on.click={session.bring_back(position)}>{own.aside[position]}</button>
      }
    </div>
  }
}

view Ruler(reign: Reign) {
  <span class="ruler note-{reign.note}">
    <b>{wording.title(reign.note, reign.mode)}</b>
    <small>"note {reign.notes_played}, lead {reign.lead}"</small>
  </span>
}

view Why(shown: Coronation) {
  (heir, loser) = (notes.name(shown.heir), notes.name(shown.loser))

  <div class="why">
    <h4 id="why-title">
      if shown.was_throne_empty {
        "Why {heir} beat {loser} to the throne"
      } else {
        "Why {heir} took the throne from {loser}"
      }
    </h4>
    <ol id="reasons" aria-labelledby="why-title">
      for reason in shown.reasons {
        <li class="note-{reason.note}" class.against={reason.points < 0}>
          <b>{notes.name(reason.note)}</b>
          " {wording.signed(reason.points)}"
        </li>
      }
    </ol>
    <p class="hint">"Each note's points for {heir}, minus its points for {loser}."</p>
  </div>
}

view ReplayControls() {
  <div class="replay">
    <input type="range" aria-label="Transpose" min="-12" max="12" value={edit @semitones}/>
    <button
      class="small"
      disabled={own.court.notes_played == 0}
      on.click={session.start_replay(@semitones)}
    >
      "Replay {wording.shift(@semitones)}"
    </button>
  </div>
  <p class="hint outcome">
    if @replay is some(replay) {
      "{outcome(replay)} "
      <button class="link" on.click={session.play_freely()}>"Back to my key"</button>
    } else {
      "Hear it all again in another key, and see who rules."
    }
  </p>
}

fn outcome(replay: Replay) -> Text {
  shift = wording.shift(replay.semitones)
  if script.is_playing { return "Replaying {shift}…" }

  reigns = own.court.reigns
  expected = reigns.map(reign => notes.moved(reign.note, replay.semitones))
  if replay.hearing.court.reigns.map(reign => reign.note) != expected {
    return "The rulers differ."
  }

  if reigns.is_empty() {
    "Nobody was crowned this time either."
  } else {
    "Every ruler came out {shift}."
  }
}
