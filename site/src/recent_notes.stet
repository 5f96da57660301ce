// The notes that the court remembers, each as wide as it was long and as tall as it now weighs.
import ./memory { Heard }
import ./notes
import ./stage

pub view RecentNotes() {
  live recent = stage.court.memory.recent
  live weights = List.filled_by(@recent.size, age => @recent[age].weight(age))
  live heaviest = @weights.max() else 1

  <div class="recent" role="group" aria-label="Recent notes" tabindex="0">
    if @recent.is_empty() {
      <p>"Your notes appear here. Long ones weigh more, and so do a phrase's first and last."</p>
    } else {
      <ol aria-label="Oldest first">
        for age in reverse 0..@recent.size key stage.court.notes_played - age {
          <Witness heard={@recent[age]} height={@weights[age] * 100 / @heaviest}/>
        }
      </ol>
    }
  </div>
}

view Witness(heard: Heard, height: Int) {
  live note = notes.note_of(heard.pitch)

  <li
    class="note-{@note}"
    class.closes={heard.closes_phrase}
    style.flex-basis="{24 + heard.ticks}px"
  >
    <div class="scale"><div class="weight" style.height="{height}%"></div></div>
    <b>{notes.name(@note)}</b>
    <small>{place_in_phrase(heard.opens_phrase, heard.closes_phrase)}</small>
  </li>
}

table place_in_phrase(opens: Bool, closes: Bool) -> Str {
  true  | true  => "alone"
  true  | false => "first"
  false | true  => "last"
  false | false => ""
}
