// The panel for the challenges.
import icons { Icon }
import ./attempt { Attempt }
import ./challenges { Challenge, ChallengeInKey }
import ./notes
import ./progress
import ./script
import ./session
import ./stage { ChallengeScene }

pub view ChallengePanel(shown: ChallengeScene) {
  live in_key = shown.in_key

  <Picker current={@in_key.challenge}/>
  <h3>{@in_key.challenge.title}</h3>
  <p class="task">{@in_key.task()}</p>
  <Allowance attempt={shown.attempt}/>
  <p role="status" class="verdict is-{shown.attempt.verdict.name}">{announcement(shown)}</p>
  <div class="actions">
    <button class="small" on.click={session.start_challenge(@in_key, :retry)}>"Try again"</button>
    <button class="small ghost" on.click={session.start_challenge(@in_key, :demonstration)}>
      "Show me"
    </button>
    <button class="small ghost" on.click={session.start_challenge(@in_key.in_next_key())}>
      "Another key"
    </button>
    if shown.is_won_by_player() {
      <button
        class="small primary"
        on.click={session.start_challenge(ChallengeInKey {
          challenge: following(@in_key.challenge),
        })}
      >
        "Next"
      </button>
    }
  </div>
  <Hint key={@in_key.challenge.name} text={@in_key.hint()}/>
}

fn following(challenge: Challenge) -> Challenge {
  Challenge.all[(Int(challenge) + 1) % Challenge.all.size]
}

view Picker(current: Challenge) {
  <div class="picker" role="group" aria-label="Choose a challenge">
    for challenge in Challenge.all {
      is_won = progress.won.has(challenge)
      <button
        class="plain tile"
        aria-pressed={challenge == current}
        aria-label="{challenge.title}{if is_won { ", won" } else { "" }}"
        on.click={session.start_challenge(ChallengeInKey { challenge })}
      >
        if is_won { <Icon name={icons.crown}/> } else { "{Int(challenge) + 1}" }
      </button>
    }
  </div>
}

// A place for each note that's allowed, which is filled as it's played.
view Allowance(attempt: Attempt) {
  live spent = attempt.own_notes()

  <ol class="allowance" aria-label="Your notes">
    for position in 0..attempt.allowed {
      if @spent.get(position) is some(note) {
        <li class="spent note-{note}">{notes.name(note)}</li>
      } else {
        <li aria-label="Not played yet"></li>
      }
    }
  </ol>
}

view Hint(text: Str) {
  <details class="hint">
    <summary>"Hint"</summary>
    <p>{text}</p>
  </details>
}

fn announcement(shown: ChallengeScene) -> Text {
  attempt = shown.attempt
  left = attempt.allowed - attempt.used()
  match attempt.verdict {
    :won if shown.is_demonstration => "That's one way. Now find yours."
    :won => "You won, with {attempt.used().with_noun("note", "notes")}!"
    :fell_short => "Not this time. The court has heard all your notes."
    :too_many_notes => "That was one note too many."
    :played_the_heir => "You played the very note that had to stay silent."
    :open if shown.is_demonstration => "Watch the keys…"
    :open if script.is_playing => "Listen to the opening…"
    :open if left == 0 => "No notes are left. Let go, and wait for the court."
    :open => "Your turn, with {left.with_noun("note", "notes")} left. Long notes weigh more."
  }
}
