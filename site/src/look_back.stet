// The controls for going back over the performance.
import icons { Icon }
import ./own
import ./script
import ./session
import ./stage

live last_note = own.court.notes_played
live note = if stage.is_looking_back { stage.court.notes_played } else { @last_note }
live place = "note {@note} of {@last_note}"
live is_at_the_end = stage.earlier_moment is none

// This stands beside the headline.
pub view LookingBack() {
  if stage.is_looking_back {
    <p class="looking-back">"Looking back: " <span>{@place}</span></p>
  }
}

pub view LookBack() {
  <section class="look-back" aria-label="Your performance">
    if @last_note == 0 {
      <p class="hint">"Once there's a note, you can look back over the performance here."</p>
    } else {
      <Steps/>
      <Actions/>
    }
  </section>
}

view Steps() {
  <label>
    "Look back"
    <input
      type="range"
      min="1"
      max={@last_note}
      value={@note}
      aria-valuetext={@place}
      on.input={session.look_at_note(value)}
    />
  </label>
  <div class="steps">
    <button class="small" disabled={@note == 1} on.click={session.look_at_note(@note - 1)}>
      <Icon name={icons.chevron_left}/>
      <span>"Previous note"</span>
    </button>
    <button class="small" disabled={@note == @last_note} on.click={session.look_at_note(@note + 1)}>
      <span>"Next note"</span>
      <Icon name={icons.chevron_right}/>
    </button>
  </div>
}

view Actions() {
  <div class="actions">
    if stage.is_looking_back {
      <button
        class="small listen"
        disabled={@is_at_the_end}
        on.click={
          if script.is_playing { session.stop_everything() } else { session.listen_from_here() }
        }
      >
        if script.is_playing { "Pause" } else { "Listen from here" }
      </button>
      <button class="small" disabled={@is_at_the_end} on.click={session.play_on_from_here()}>
        "Play on from here"
      </button>
      <button class="small primary" on.click={session.play_freely()}>"Back to now"</button>
    } else {
      <p class="hint">"Go back to any note, or choose a ruler in the line."</p>
    }
  </div>
}
