// The panel for playing freely.
import ./coronation_list { CoronationList }
import ./lineage { Lineage }
import ./replay_controls { ReplayControls }
import ./session
import ./set_aside { SetAside }
import ./tune_picker { TunePicker }

pub view FreePlay() {
  <TunePicker/>
  <header>
    <h3>"The line of rulers"</h3>
    <button class="ghost small" on.click={session.start_over()}>"Start over"</button>
  </header>
  <SetAside/>
  <Lineage/>
  <CoronationList/>
  <ReplayControls/>
}
