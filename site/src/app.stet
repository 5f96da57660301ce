import ./accompaniment { SoundControls }
import ./free_play { Tunes }
import ./keyboard { Keyboard }
import ./ledger { Ledger }
import ./lineage { Lineage }
import ./race { Race }
import ./recent_notes { RecentNotes }
import ./session
import ./speaker { Speaker }
import ./synth { Synth }
import ./throne_room { ThroneRoom }
import ./wording

with Speaker = Synth {}

view Page() {
  <div class="page dark" on.keydown={keyboard.key_down(event)} on.keyup={keyboard.key_up(event)}>
    <header class="masthead">
      <h1>"Who Is the Home Note"</h1>
      <div class="row">
        <SoundControls/>
        <button class="ghost small" on.click={session.start_over()}>"Start over"</button>
      </div>
    </header>
    <main>
      <div class="hall">
        <div class="room">
          <Proclamation/>
          <ThroneRoom/>
        </div>
        <RecentNotes/>
        <Keyboard/>
      </div>
      <div class="sidebar">
        <Race/>
        <section class="panel"><Tunes/><Lineage/></section>
      </div>
      <div class="records">
        <Ledger/>
      </div>
    </main>
  </div>
}

view Proclamation() {
  <hgroup class="proclamation">
    if session.court.ruler() is some(ruler) {
      mode = session.court.cases[ruler].heard_mode()
      <h2>"{wording.title(ruler, mode)} rules"</h2>
      <p>{mode?.mood else "major or minor? Play its third to say"}</p>
    } else {
      <h2>"The throne is empty"</h2>
      <p>"Play anything, and see which note feels like home"</p>
    }
  </hgroup>
}
