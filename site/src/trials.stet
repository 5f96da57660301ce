// The panel for the challenges.
import icons { Icon }
import ./attempt { Attempt }
import ./challenges { Challenge, Puzzle }
import ./notes
import ./progress
import ./session { Trial }

pub view Trials(trial: Trial) {
  live puzzle = trial.puzzle

  <Picker current={@puzzle.challenge}/>
  <h3>{@puzzle.challenge.title}</h3>
  <p class="task">{@puzzle.task()}</p>
  <Allowance attempt={trial.attempt}/>
  <p role="status" class="verdict is-{trial.attempt.verdict.name}">{announcement(trial)}</p>
  <div class="actions">
    <button class="small" on.click={session.try_again(@puzzle)}>"Try again"</button>
    <button class="small ghost" on.click={session.demonstrate(@puzzle)}>"Show me"</button>
    <button class="small ghost" on.click={session.begin(@puzzle.in_next_key())}>
      "Another key"
    </button>
    if trial.attempt.verdict == :won and not trial.is_demonstration {
      <button
        class="small primary"
        on.click={session.begin(Puzzle { challenge: following(@puzzle.challenge) })}
      >
        "Next"
      </button>
    }
  </div>
  <Hint key={@puzzle.challenge.name} text={@puzzle.hint()}/>
}

fn following(challenge: Challenge) -> Challenge {
  Challenge.all[(Int(challenge) + 1) % Challenge.all.size]
}

view Picker(current: Challenge) {
  <div class="picker" role="group" aria-label="Choose a challenge">
    for challenge in Challenge.all {
      is_won = progress.won.has(challenge)
      <button
        class="plain tile"
        aria-pressed={challenge == current}
        aria-label="{challenge.title}{if is_won { ", won" } else { "" }}"
        on.click={session.begin(Puzzle { challenge })}
      >
        if is_won { <Icon name={icons.crown}/> } else { "{Int(challenge) + 1}" }
      </button>
    }
  </div>
}

// A place for each note that's allowed, which is filled as it's played.
view Allowance(attempt: Attempt) {
  live spent = attempt.own_notes()

  <ol class="allowance" aria-label="Your notes">
    for position in 0..attempt.allowed {
      if @spent.get(position) is some(note) {
        <li class="spent note-{note}">{notes.name(note)}</li>
      } else {
        <li aria-label="Not played yet"></li>
      }
    }
  </ol>
}

view Hint(text: Str) {
  <details class="hint">
    <summary>"Hint"</summary>
    <p>{text}</p>
  </details>
}

fn announcement(trial: Trial) -> Text {
  attempt = trial.attempt
  left = attempt.allowed - attempt.used()
  match attempt.verdict {
    :won if trial.is_demonstration => "That's one way. Now find yours."
    :won => "You won, with {attempt.used().with_noun("note", "notes")}!"
    :fell_short => "Not this time. The court has heard all your notes."
    :too_many_notes => "That was one note too many."
    :played_the_heir => "You played the very note that had to stay silent."
    :open if trial.is_demonstration => "Watch the keys…"
    :open if session.is_playing_back => "Listen to the opening…"
    :open if left == 0 => "No notes are left. Let go, and wait for the court."
    :open => "Your turn, with {left.with_noun("note", "notes")} left. Long notes weigh more."
  }
}
