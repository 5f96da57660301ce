// Every note's points, and the two things that a challenger needs.
import ./contest { Contest }
import ./notes { Note }
import ./stage
import ./throne { hold_ticks, margin }
import ./wording

// A note that has all the weight has 900 points, and the line to reach is a little above that.
const full_scale = 950.0

fn percent_of_scale(points: Int) -> F64 { F64(max(points, 0)) * 100.0 / full_scale }

pub view Race() {
  live standing = contest.of(stage.court)

  <section class="panel race" aria-labelledby="race-title">
    <h2 id="race-title">"The race for the throne"</h2>
    <div class="chart">
      <ol aria-label="Points">
        for note in 0..12 { <Bar note={note}/> }
      </ol>
      if @standing is some(now) {
        goal = stage.court.cases[now.opponent].points + margin
        <div class="track">
          <p class="goal" style.bottom="{percent_of_scale(goal)}%">
            <span>"{goal} to challenge"</span>
          </p>
        </div>
      } else {
        <p class="track rule">
          "To be crowned, a note has to lead by {margin} points for {wording.seconds(hold_ticks)} seconds."
        </p>
      }
    </div>
    <p class="summary">{@standing?.summary() else "Nobody has any points yet."}</p>
    <Requirements lead={@standing?.lead else 0} ticks={@standing?.ticks else 0}/>
  </section>
}

view Bar(note: Note) {
  live points = stage.court.cases[note].points

  <li
    class="note-{note}"
    class.ruler={stage.court.ruler() == note}
    class.challenger={stage.court.throne.bid?.note == note}
  >
    <div class="column"><div class="bar" style.height="{percent_of_scale(@points)}%"></div></div>
    <b>{notes.name(note)}</b>
    <small>{wording.number(@points)}</small>
  </li>
}

view Requirements(lead: Int, ticks: Int) {
  <div class="requirements">
    <label>
      <span>"Lead" <span class="figure">"{max(lead, 0)}, needs {margin}"</span></span>
      <progress max={margin} value={lead.clamp(0, margin)}></progress>
    </label>
    <label>
      <span>
        "Held"
        <span class="figure">"{wording.seconds(ticks)} of {wording.seconds(hold_ticks)} s"</span>
      </span>
      <progress max={hold_ticks} value={ticks}></progress>
    </label>
  </div>
}
