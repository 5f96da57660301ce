import widgets/tabs
import ./accompaniment { SoundControls }
import ./challenge_panel { ChallengePanel }
import ./challenges { ChallengeInKey }
import ./clocks  // Nothing calls it, but its tasks start with the page.
import ./free_play { FreePlay }
import ./hear_scale { HearScale }
import ./keyboard { Keyboard }
import ./ledger { Ledger }
import ./look_back { LookBack, LookingBack }
import ./primer { Primer }
import ./progress
import ./race { Race }
import ./recent_notes { RecentNotes }
import ./session
import ./speaker { Speaker }
import ./stage
import ./synth { Synth }
import ./throne_room { ThroneRoom }
import ./wording

with Speaker = Synth {}

view Page() {
  <div class="page dark" on.keydown={keyboard.key_down(event)} on.keyup={keyboard.key_up(event)}>
    <header class="masthead">
      <h1>"Who Is the Home Note"</h1>
      <div class="row">
        <SoundControls/>
      </div>
    </header>
    <main>
      <div class="wing">
        <div class="hall">
          <div class="room">
            <Proclamation/>
            <LookingBack/>
            <HearScale/>
            <ThroneRoom/>
          </div>
          <RecentNotes/>
          <Keyboard/>
          if stage.scene is not :challenge(_) { <LookBack/> }
        </div>
        <Ledger/>
      </div>
      <div class="wing">
        <Race/>
        <Activities/>
        <Primer/>
      </div>
    </main>
  </div>
}

view Proclamation() {
  <hgroup class="proclamation" aria-live="polite">
    if stage.court.ruler() is some(ruler) {
      mode = stage.court.named_mode()
      <h2>"{wording.title(ruler, mode)} rules"</h2>
      <p>{wording.character(stage.court.cases[ruler], mode)}</p>
    } else {
      <h2>"The throne is empty"</h2>
      <p>"Play anything, and see which note feels like home"</p>
    }
  </hgroup>
}

table Activity | label: Str {
  free_play    | "Free play"
  challenges   | "Challenges"
}

view Activities() {
  live current = if stage.scene is :challenge(_) { Activity.challenges } else { Activity.free_play }

  fn choose(activity: Activity) {
    if activity == @current { return }
    match activity {
      :free_play => session.play_freely()
      :challenges => session.start_challenge(ChallengeInKey { challenge: progress.first_unwon() })
    }
  }

  <section class="panel activities">
    <tabs.Tabs
      id="activities"
      aria-label="Activities"
      items={Activity.all}
      selected={@current}
      on.select={choose(value)}
    >
      view label(activity) { {activity.label} }
    </tabs.Tabs>
    <tabs.Panel id="activities">
      if stage.scene is :challenge(shown) {
        <ChallengePanel shown={shown}/>
      } else {
        <FreePlay/>
      }
    </tabs.Panel>
  </section>
}
