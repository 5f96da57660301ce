// Why a ruler was crowned, which is listed while the moment of its coronation stands still.
import ./notes
import ./reasons { Coronation }
import ./session
import ./stage
import ./wording

live coronation: Coronation? = match stage.scene {
  :past(past) if stage.is_standing_still => reasons.of(past)
  else => none
}

// Goes to the coronation of the ruler at this position in the line. On a phone, its list would be
// behind the keyboard.
pub fn explain(position: Int) {
  session.look_at_coronation(position)
  Window.scroll_into_view("reasons")
}

pub view CoronationList() {
  if @coronation is some(shown) { <Why shown={shown}/> }
}

view Why(shown: Coronation) {
  (heir, loser) = (notes.name(shown.heir), notes.name(shown.loser))

  <div class="why">
    <h4 id="why-title">
      if shown.was_throne_empty {
        "Why {heir} beat {loser} to the throne"
      } else {
        "Why {heir} took the throne from {loser}"
      }
    </h4>
    <ol id="reasons" aria-labelledby="why-title">
      for reason in shown.reasons {
        <li class="note-{reason.note}" class.against={reason.points < 0}>
          <b>{notes.name(reason.note)}</b>
          " {wording.signed(reason.points)}"
        </li>
      }
    </ol>
    <p class="hint">"Each note's points for {heir}, minus its points for {loser}."</p>
  </div>
}
