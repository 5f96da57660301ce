# Who Is the Home Note

Play freely while twelve notes compete for a throne. The page weighs your recent notes to estimate which one feels like home, and in which mode. That note sits on a throne that its supporters hold up, and sounds as a drone until your melody crowns another.

- **Play** with the mouse, with your fingers, or with the computer's keys from `a` to `;`.
- **Listen** to one of four tunes, and take over whenever you like. A tune starts a new performance.
- **Replay** your performance in another key, and compare the two lines of rulers.
- **Try the seven challenges,** in any key. They ask you to depose the ruler in a few notes, or to crown a note that nobody has played. Your wins are all that the browser keeps.

It's written in Stet, whose pages are experimental. It has been tried only in Chromium.

    stet run --watch    # serves it at http://127.0.0.1:8080
    stet test           # runs the tests, some of them in Chromium
    stet prove          # proves the claims
    stet release        # writes the site to site/dist

## The rules

1. **At most one note holds the throne.** Once it's filled, it stays filled for the rest of the performance.
2. **A challenger takes over only after leading by 30 points for 1.5 seconds without a break.** To lead, it has to be alone in first place and 30 ahead of the ruler. For an empty throne, it has to be 30 ahead of every note. A tie is never broken, since that would favor some notes over others.
3. **The evidence is shown:** what each recent note weighs, every candidate's points, the challenger's lead and time, and each vote for the ruler and its nearest rival.
4. **Transposing a whole performance moves every ruler by exactly the same number of semitones.**

The points come from the last 24 notes. A note gains weight for up to 1.5 seconds, and loses a tenth of it to each later note. A phrase ends after 0.75 seconds of silence. Its first note counts one and a half times, and its last counts double. Each note then votes by its share of the weight, and each candidate is judged in the best of six modes. The votes are in `modes.stet`, and were tuned by hand, so the answer is an estimate. No mode is named until a third has been heard. A ruler's mode follows the music at once, with no margin. Silence fades nothing, which leaves time to study the evidence.

In a challenge, a note more than you're allowed loses, and the opening's notes count as played. A win that the page demonstrates isn't yours. A hidden tab is silent, and its clock stops. Each of the twelve notes has one name, so G♯ is always written A♭.

## What's proved, and what's tested

A performance is a list of presses, releases and ticks of 25 ms. These are proved of every performance, for calls that return:

- Rule 1. The throne's type has room for one ruler, and no event empties it.
- Rule 2, in both directions: a note is crowned exactly when it has led for 60 ticks. No reign is shorter than that, and a new ruler always has more points than any other note (`succession.stet`, `throne.stet`).
- Rule 4, at every moment and for any number of semitones. The ruler's mode and points are unchanged too (`transposition.stet`).
- A challenge is won only with the right note on the throne, within the notes allowed. If that note had to be unplayed, it wasn't struck in the opening or the attempt (`attempt.stet`).

These are only tested:

- That the weights and votes are as described, and give sensible answers for scales and known tunes.
- That each challenge asks for what its words say, and can be won in all twelve keys.
- Rule 3, and all else that the page does: turning keys and time into events, recording and replaying them, the list of past rulers, the drawings and the saved wins.
- That the drone is asked for the ruler's notes, and that Chromium accepts the synthesizer's calls. No test listens to the sound.

## The code

It's all in `site/src`.

| Part | Files |
|-|-|
| The judgment | `notes`, `modes`, `performance`, `memory`, `evidence`, `throne`, `court` |
| Its proofs | `succession`, `transposition` |
| Things to play | `notation`, `tunes`, `challenges`, `attempt` |
| State | `session`, `progress` |
| Sound | `speaker`, `synth`, `accompaniment` |
| What to show | `keys`, `tableau`, `contest`, `wording` |
| Views | `app`, `keyboard`, `throne_room`, `courtier`, `recent_notes`, `race`, `ledger`, `free_play`, `lineage`, `trials`, `primer` |

It uses Stet's look, tabs, icons and data table. It leaves out `widgets/shortcuts`, which runs a command at a press, because a piano also needs to hear each key come up. It leaves out `sound`, which makes samples one by one, because the browser's oscillators are enough.
