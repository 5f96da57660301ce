# Who Is the Home Note

Play freely while twelve notes compete for a throne. The page weighs your recent notes to estimate which one feels like home, and in which mode. That note sits on a throne that its supporters hold up, and sounds as a drone until your melody crowns another.

- **Play** with the mouse, with your fingers, or with the computer's keys from `a` to `;`, which go by their places on a QWERTY keyboard.
- **See the ruler's scale** numbered on the keys, and hear it played.
- **Listen** to one of four tunes, and take over whenever you like. A tune starts a new performance, as Start over does, and you can bring back any of your last ten.
- **Look back** at any note or coronation, see why a ruler fell, listen from there, or play another ending.
- **Replay** your performance in another key, and compare the two lines of rulers.
- **Try the seven challenges,** in any key. They ask you to depose the ruler in a few notes, or to crown a note that nobody has played. Your wins are all that the browser keeps.

It's written in Stet, whose pages are experimental. It has been tried only in Chromium.

    stet run --watch       # serves it at http://127.0.0.1:8080
    stet test              # runs the tests, some of them in Chromium
    stet test --scripts    # also listens to it, looks at it and times it, with node and `chromium` on the PATH
    stet prove             # proves the claims
    stet release           # writes the site to site/dist

## The rules

1. **At most one note holds the throne.** Once it's filled, it stays filled for the rest of the performance.
2. **A challenger takes over only after leading by 30 points for 1.5 seconds without a break.** To lead, it has to be alone in first place and 30 ahead of the ruler. For an empty throne, it has to be 30 ahead of every note. A tie is never broken, since that would favor some notes over others.
3. **The evidence is shown:** what each recent note weighs, every candidate's points, the challenger's lead and time, each vote for the ruler and its nearest rival, and the note and lead at which each past ruler was crowned. The table of votes is counted every 0.4 seconds, so that it can be read, and may be that far behind the rest. A past moment's is counted at once.
4. **Transposing a whole performance moves every ruler by exactly the same number of semitones,** and leaves the named mode the same at every moment.
5. **A mode is never named or sounded without its own third among the recent notes.** While that third keeps 1% of the weight, the ruler's mode gives way only to one that has been its best for 0.5 seconds without a break.
6. **A performance of yours is lost only at a reload, or as the oldest of eleven set aside.** Whichever you bring back goes on just as if you had only let go of the keys.
7. **A past moment shows exactly what the court held then,** whatever you played afterwards and however you got there. A coronation's list adds up to its lead.
8. **Looking back and listening never change the performance,** or any that's set aside.
9. **Playing on from a moment goes just as if you had let go of the keys then,** and never played the rest.
10. **The scale that you hear is the one that's numbered on the keys.**
11. **To the court, the scale is silence.** Its notes never vote, join your performance or count in a challenge.

The points come from the last 24 notes. A note starts as if it had lasted a tenth of a second, gains weight for up to 1.5 seconds, and loses a tenth of it to each later note. A phrase ends after 0.75 seconds of silence, which means with no key down. Its first note counts one and a half times, and its last counts double. Each note then votes by its share of the weight, and each candidate is judged in the best of six modes. If just one of its two thirds has at least 1% of the weight, only the three modes with that third count. The votes are in `modes.stet`, and were tuned by hand, so the answer is an estimate. Silence fades nothing, which leaves time to study the evidence.

The headline, the words under it, the drone's third, the scale and a challenge that asks for a mode all go by the ruler's named mode. A new mode needs no margin. Its wait runs in silence too, and a replay or a challenge's verdict sees it through. There's no wait at a coronation, while no mode is named, or when the named mode's third has fallen below 1%: the ruler then takes its best mode at once, or none if it has neither third. The wait changes no points, so the table of votes names the best mode, whose votes it shows, even while the headline has another. It names none for a candidate that has neither third.

**The ruler's scale** is numbered on the keys in every octave, from 1 for the ruler to 7. The numbers follow the ruler on show, in Free play, a replay, a past moment or a challenge, and an empty throne has none. Minor is the natural minor, though its leading note also votes for it. A ruler with no mode, as in "C rules", has only steps 1 and 5, also when its third has faded below 1%. "Hear the scale" then plays those and the octave.

**"Hear the scale"** plays it upwards, from the ruler's lowest key to the octave above, over the drone if that's switched on. Each note lasts 0.4 seconds, and lights its key as in a replay. The court's time passes as in any silence, and a held past moment stays on show. The button is disabled while the throne is empty, a key is held, or the page is playing anything else. A second click stops the scale. So does striking a key, which then plays as usual, or choosing another moment, starting anything new, or any change in the numbers. In a hidden tab it waits, as a tune does.

A tune or Start over sets the old performance aside, if you struck at least one of its notes yourself. The last ten are kept, so an eleventh pushes out the one that has been aside longest. "Bring back my performance" stops whatever is playing, lets go of every key, and restores the latest with its evidence, drone and line of rulers. Any others are offered under it, newest first, each named by its number of notes and the ruler that its headline had: "13 notes, G major", "6 notes, C" or "1 note, no ruler". Choosing one does the same for that one. The performance that it replaces becomes the latest if it's yours, and the rest keep their order. The button goes when nothing is aside. No time passes for a performance while it's aside, and a visit to the challenges disturbs none. The Transpose slider keeps its place until a reload.

**Looking back** is for Free play, once it has a note. A note's moment is just before the next was struck, and the last note's is the performance as you left it. A ruler in the line goes to the very moment of its coronation. That, or a pause, counts as the latest note struck by then, so "Previous note" and "Next note" go to the notes on either side. Looking back stops any tune or replay, lets go of every key, and is in the performance's own key. The moment stays on show, with its drone but no key or bell, and the line stays whole and marks who ruled then. A long line scrolls to that mark. A note that was held then still sings in the throne room, though its key is up. No time passes for the performance until "Back to now" or a key returns to it. Start over, a tune, a replay, "Bring back my performance" and Challenges all return to now first. Even in a half-hour performance, any moment appears within a quarter of a second.

**Why a ruler fell** is listed under the line while the moment of a coronation is held, however you got there. Each note has its points for the new ruler minus its points for the fallen one. The largest comes first, ties go by the interval up from the new ruler, and zeros are left out. The first ruler is compared with its rival in the table of votes.

**"Listen from here"** sounds the keys that were down and plays on, with the evidence, drone, bell and slider following. "Pause" or another moment stops it, and it ends still looking back, at the last note. **"Play on from here"** cuts the performance at the moment on show, lets go of its keys, and makes that now. The uncut one is set aside by the usual rule, and the cut one is yours only if you struck a note that's still in it, or once you strike another. Neither button works at the last note's moment.

In a challenge, a note more than you're allowed loses, and the opening's notes count as played. A win that the page demonstrates isn't yours. Leaving the page in any way, as for another tab, window or address, lets go of every key at that moment, until it's pressed again. So does starting anything new. A hidden tab is silent, and its clock stops. If the computer stalls, that counts for a quarter of a second at most.

**In a high-contrast theme,** the bars, the weights and the line's mark take the theme's colors. The keys are black and white in a dark theme and a light one, and one that's lit has the theme's highlight, with a ring round it. The throne room keeps its own colors.

## Limits

- A reload keeps only your wins. Every performance is lost.
- Ten performances can be aside at once.
- A replay shortens long rests, and so does listening from a past moment. A silence is recorded only until its phrase has ended and no challenger or mode is waiting, so a long rest may come back as 0.75 seconds. The rulers and their modes are the same either way.
- Each of the twelve notes has one spelling, so G♯ is always written A♭.

## What's proved, and what's tested

A performance is a list of events: presses, releases and ticks of 25 ms. The *court* is the part that judges them, and the times below are counted in its ticks. The proofs are about what's worked out from the events. What the page then draws, lights and sounds is only tested.

These are proved of every performance:

- **The court hears every event.** It never panics or loops forever, though memory could run out. Free play, a past moment, a replay and a challenge each hold the judgment of just the events they were given, so all that follows is true of each (`hearing.stet`, `court.stet`).
- **Rule 1.** The throne has room for just one ruler, and no event empties it.
- **Rule 2.** A note is crowned exactly when it has led by 30 points for 1.5 seconds. No reign is shorter than that, and a new ruler always has more points than any other note. The line of rulers gains an entry at each coronation, and at no other time (`succession.stet`, `throne.stet`, `court.stet`).
- **Rule 3's arithmetic.** Each figure in the table of votes is a note's share times its vote, and each column adds up to the points that decide the throne. The table's candidates are the ruler, or else the front runner, and the strongest other note. The throne room is given the same figures for the ruler, and the challenger's clock belongs to the note that's leading (`tally.stet`, `tableau.stet`, `contest.stet`). The size of the lead that's shown in the race is only tested.
- **Rule 4,** at every moment and for any number of semitones. The ruler's named mode and points are unchanged too. So is the line of past rulers, apart from its notes: each has the same mode and lead, and is crowned at the same place in the melody (`transposition.stet`).
- **Rule 5's thirds.** A mode is named only if its own third is one of the recent notes, and the ruler has a named mode whenever either third has 1%. If just one of a candidate's thirds has 1%, it votes for that candidate, whose best mode has that third. The drone's chord has the ruler at the bottom, and no unplayed note but the ruler and its fifth (`thirds.stet`, `evidence.stet`, `speaker.stet`). That the chord does have the fifth, and the named mode's third, is only tested.
- **Rule 5's wait.** While the ruler stays and the named mode's third keeps 1%, the mode changes exactly when another has been the best for 0.5 seconds, so it can't change faster than that. Otherwise the ruler takes its best mode at once, or none (`steadiness.stet`).
- **Rule 6's keeping.** A performance with a note of yours is set aside whole, and comes back identical, with no key down. It goes in front of the others, which keep their order. Starting over or cutting loses none but the oldest of eleven, and bringing one back loses none at all. One that you only listened to never pushes one out (`takes.stet`). Telling your notes from a tune's is only tested, and so are the names on offer.
- **Rule 7's moments.** A moment is the performance's own events up to some point, and the same events always give the same court, whatever came later and however they were reached. A note's moment has just that many notes, and ends at the next press or at the end. A coronation's moment ends at the very event that added that ruler to the line (`hearing.stet`, `hindsight.stet`). That the controls ask for the right moment, and that listening feeds it the right events, are only tested.
- **Rule 7's list.** There's one exactly at a coronation. It compares the new ruler with the fallen one, or the first with its rival in the table of votes. Each figure is that note's points for the one minus its points for the other, only zeros are left out, the order is as described, and the figures add up to the lead in the line (`reasons.stet`). This takes the library's sort on trust.
- **Rule 9's cut.** What's left is the events up to the moment, and then a release for each key that was down, so its court is that of a performance that was played so. The uncut one is set aside by the usual rule, and the cut one counts as yours only if your first note is still in it (`takes.stet`).
- **Rule 10's notes.** The scale is that of the ruler and its named mode. Its notes go up from the ruler's lowest key to the octave above, for 0.4 seconds each. Each has a number, and no numbered note is passed over. No numbered key votes against the ruler in its named mode, and a key is 3 only if its note is one of the recent notes (`scale.stet`, `thirds.stet`). The table of the six modes' steps is only tested, and so is that the page plays the scale that's on show and lights its keys.
- **Rule 11's button.** Clicking "Hear the scale", and sounding or silencing one of its notes, give the court no event, which the compiler checks (`recital.stet`). That doesn't cover the clock that takes the scale from note to note. So it's only tested that the whole scale is silence to the court.
- **Phrases.** The newest note is marked last exactly when no key has been down for 0.75 seconds, however long ago a held key was struck. A note is marked first exactly when it begins the performance or follows such a silence (`phrasing.stet`).
- **Challenges.** One is won only with the right note on the throne, in the right mode if it asks for one, and within the notes allowed. If that note had to be unplayed, it wasn't struck in the opening or the attempt (`attempt.stet`).

These are only tested:

- That each note's weight is as described, against a plain model, and that the votes give sensible answers for scales and known tunes. The proofs hold whatever those numbers are.
- That each challenge asks for what its words say, counts its opening's notes rightly, and can be won in all twelve keys. The Exile's hint is played from its words, with notes of 0.75, 1 and 1.25 seconds, and is what "Show me" plays.
- Turning keys and time into events. That includes letting go of every key at an interruption, the clock's pace, its stopping in a hidden tab, and that it can rest once the court has settled, since ticks would change nothing.
- That no key stays down once you've left. `site/test/leaving.mjs` leaves the built page in five ways, with a letter, the mouse and a finger down, and compares it with one on which they were let go. Going Back and to another address are real. Losing the focus, being hidden and being put away are each just the browser's event.
- That the buttons set aside and bring back the right performance, against a plain model, and that the page then goes on as one that was never interrupted does. With ten aside, each can be reached at 1280×800, 390×800 and 844×390.
- Rule 8. Looking back works on a copy, and generated runs of looking, listening and pausing leave each moment, the performance and one that's set aside as they were.
- That the page goes on after "Play on from here" as one on which the rest was never played, and that listening sounds the right keys and bells and leaves none sounding.
- That a scale that's playing is the one on the keys, with no key held and nothing else playing, which is checked after every event of every page test. Each way of stopping it leaves nothing sounding, and generated runs give the same evidence and the same replay with it as without it.
- That each number is whole on its key and clear of every name, letter and crown, and that "Hear the scale" is in view with the throne and the keyboard, at 1280×800, 390×800 and 844×390.
- The quarter of a second. `site/test/half_hour.mjs` plays 7,200 notes and over 400 coronations into the built page, and times eight moments, taking the best of three tries. Each takes about a tenth of a second.
- That the throne and the controls for looking back are in view together at 1280×800 and 390×800, and that a phone held either way shows the supporters and the volume.
- That a replay is given the transposed recording, and plays all of it, however the playing was interrupted.
- All that the views draw, including that the headline and the drone go by the named mode and the table by the best one, that the settings keep their places, that the table of votes keeps within 0.4 seconds of the race, that every recent note can be scrolled to, and the saved wins.
- High contrast. `site/test/contrast.mjs` looks at the built page's pixels under Chromium's two emulated themes, for the keys, crowns, numbers, bars, weights and the line's mark. In five scenes, with the votes hidden, whatever has a contrast of 3 in the usual colors has it there too, unless it's disabled. No real system theme was tried.
- The sound. `site/test/sound.mjs` plays the built page in Chromium and measures its output: each key's pitch and fading, the drone's chord with nothing left of the last ruler's, the bell, the scale, the volume, each way of silencing it, and that all the keys at once don't clip. It renders to a buffer, so no test has a real sound card, or judges the tone.

These are checked as the page runs: that no key is down when a replay waits for the court to settle, which is then proved to end, or when a performance is set aside, brought back or cut, that a moment that's asked for is in the performance, that a performance that's chosen is among those aside, and some indexes and sums outside the court, which `stet check -v` lists.

## The code

It's all in `site/src`, apart from the tests of the built page in `site/test`.

| Part | Files |
|-|-|
| The judgment | `notes`, `modes`, `performance`, `memory`, `evidence`, `throne`, `naming`, `court`, `hearing` |
| Its proofs | `succession`, `transposition`, `phrasing`, `thirds`, `steadiness`, `hindsight` |
| Things to play | `notation`, `tunes`, `scale`, `challenges`, `attempt` |
| State | `session`, `stage`, `own`, `script`, `fingers`, `performer`, `recital`, `clocks`, `visibility`, `takes`, `progress` |
| Sound | `speaker`, `synth`, `accompaniment` |
| What to show | `keys`, `tableau`, `contest`, `tally`, `reasons`, `wording` |
| Views | `app`, `keyboard`, `throne_room`, `courtier`, `recent_notes`, `race`, `ledger`, `free_play`, `tune_picker`, `set_aside`, `lineage`, `coronation_list`, `replay_controls`, `look_back`, `hear_scale`, `challenge_panel`, `primer` |

It uses Stet's look, tabs, icons and data table. It leaves out `widgets/shortcuts`, which runs a command at a press, because a piano also needs to hear each key come up. It leaves out `widgets/tooltips`, since a past ruler's facts are written on it, and `widgets/list_keys`, since each is a plain button that Tab reaches. It leaves out `widgets/menus` for the performances that are set aside, since they're offered in plain sight, and an open menu would take the piano's letters to search with. It leaves out `widgets/range_slider`, which has two thumbs, and `extra/undo`, which would keep a whole copy for every step, where looking back needs any moment of half an hour. It leaves out `sound`, which makes samples one by one, because the browser's oscillators are enough.
