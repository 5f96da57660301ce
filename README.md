# Who Is the Home Note

This page is for an improviser who is learning about musical keys. You play anything you like on a small keyboard, while the twelve notes compete for a throne. The page weighs your recent notes to estimate which one feels like home, and in which mode. That note is the *ruler*. It sits on a throne that its supporters hold up, and sounds as a drone until your melody crowns another.

## Start it and play

You need Stet, and node 22.15 or later. Run `stet run --watch` in this folder, and open http://127.0.0.1:8080.

You can play with the mouse, with your fingers, or with the computer's keys from `a` to `;`. Those go by their places on a QWERTY keyboard, and each piano key shows its letter. Try this, at any easy pace. It needn't be even.

1. Press `a`, `d`, `g` and `a`, one after another, and hold the last for about two seconds. You hear C, E, G and C, and they appear above the keyboard as your recent notes.
2. Let go, and wait three seconds. By then a bell has rung, and the headline says "C major rules". E and G hold up the throne, the white keys are numbered from 1 for C, and a C major chord drones.
3. Press `h`, `d`, `y` and `h` in the same way, again holding the last for about two seconds. You hear A, E, A♭ and A.
4. Let go, and wait three seconds. The bell has rung again, the headline says "A minor rules", and the drone is an A minor chord.
5. Click "A minor" in the line of rulers. The page goes back to that coronation, and lists why A took the throne.

From there you can hear the ruler's scale, replay your performance in another key, listen to one of four tunes, or try the challenges.

## The rules

A *performance* is all that's played from one start to the next, and the *court* is the part of the page that judges it.

### 1. Points come from the last 24 notes

A note starts as if it had lasted a tenth of a second, gains weight for up to 1.5 seconds, and loses a tenth of it to each later note. Silence fades nothing. A phrase ends once no key has been down for 0.75 seconds. Its first note counts one and a half times, and its last counts double.

Each note votes on all twelve candidates by its share of the weight. A candidate's points are those of its *best mode*, out of six. If just one of its two thirds has at least 1% of the weight, only the three modes with that third count.

### 2. The throne has one ruler, who falls only to a lasting lead

At most one note holds the throne, and once it's filled, it stays filled for the rest of the performance. A challenger takes over only after leading for 1.5 seconds without a break. To lead, it has to be alone in first place, and 30 points ahead of the ruler. For an empty throne, it has to be 30 ahead of every note. A tie is never broken, since that would favor some notes over others. Each coronation rings a bell, and adds to the line of rulers.

### 3. A mode is named only if its third was played

The ruler's *named mode* is the one in the headline. The words under that, the drone, the scale and the challenges all go by it. It's never a mode whose own third isn't among the recent notes. The drone has the ruler, its fifth, and the named mode's third.

While that third keeps 1% of the weight, the named mode gives way only to one that has been the ruler's best for 0.5 seconds without a break, by any margin. The wait runs in silence too, and a replay or a challenge's verdict sees it through. There's no wait at a coronation, while no mode is named, or once the third has fallen below 1%. The ruler then takes its best mode at once, or none if neither third has 1%.

### 4. The evidence is shown

The page shows what each recent note weighs, every candidate's points, the challenger's lead and time, and the note and lead at which each ruler was crowned.

The table of votes has each vote for the ruler and its nearest rival. It gives each one's best mode, even while the headline has another, or no mode if neither third has 1%. It's counted every 0.4 seconds, so that it can be read, and may be that far behind the rest. A past moment's is counted at once.

### 5. The ruler's scale is numbered on the keys, and can be heard

The keys are numbered in every octave, from 1 for the ruler on show to 7. An empty throne has no numbers, and a ruler with no mode, as in "C rules", has only 1 and 5. Minor is the natural minor, though its leading note also votes for it.

"Hear the scale" plays just the numbered notes, upwards from the ruler's lowest key to the octave above, over the drone if that's on. Each lasts 0.4 seconds, and lights its key. To the court the scale is silence, so its notes never vote, join your performance or count in a challenge, and a past moment stays on show.

The button is disabled while the throne is empty, a key is held, or the page is playing anything else. The scale stops if you click it again, choose another moment or start anything new, or if the numbers change. Striking a key stops it too, and the key plays as usual.

### 6. A replay moves every ruler by the same amount

A replay plays your whole performance again, moved by the number of semitones on the Transpose slider, and shows its line of rulers under yours. Every ruler moves by exactly that number, and the named mode is the same at every moment.

### 7. Looking back shows exactly what was, and changes nothing

Once Free play has a note, you can go back to any note or coronation. The moment shows exactly what the court held then, in the performance's own key, whatever you played afterwards and however you got there. It appears within a quarter of a second, even in a half-hour performance. Neither looking back nor listening changes any performance.

- **Choosing a moment** stops any tune or replay. A note's moment is just before the next was struck, and the last note's is the performance as you left it. A ruler in the line goes to the very moment of its coronation. That, or a pause, counts as the latest note struck by then, so "Previous note" and "Next note" go to the notes on either side.
- **The moment stands still,** with its drone but no key or bell. A note that was held then still sings in the throne room. The whole line of rulers is shown, with a mark on the one that ruled then, and a long line scrolls to that mark.
- **A coronation's list** says why the ruler fell, and is under the line whenever that moment stands still. Each note has its points for the new ruler minus its points for the fallen one, and these add up to the lead. The largest comes first, ties go by the interval up from the new ruler, and zeros are left out. The first ruler is compared with its rival in the table of votes.
- **"Listen from here"** sounds the keys that were down and plays on, with the evidence, drone, bell and slider following. "Pause" or another moment stops it, and it ends still looking back, at the last note.
- **"Back to now"** returns to the performance, for which no time has passed. So does a key, Start over, a tune, a replay, bringing a performance back or going to Challenges.

### 8. Playing on goes as if the rest had never been played

"Play on from here" cuts the performance at the moment on show, and makes that now. It goes on just as if you had let go of the keys then. At the last note's moment, this button and "Listen from here" are disabled.

### 9. Your last ten performances can be brought back

A tune starts a new performance, as Start over does, and you can take over from it whenever you like. A performance is yours if you struck at least one of the notes that are in it. Whenever one of yours is replaced, by Start over, a tune, a cut or another that's brought back, it's set aside whole. It's lost only at a reload, or as the oldest of eleven set aside.

"Bring back my performance" is there while any is aside, and restores the latest. The others are offered under it, newest first, each named by its number of notes and the ruler that its headline had, as in "13 notes, G major", "6 notes, C" or "1 note, no ruler". Bringing any back stops whatever is playing, and the rest keep their order. No time passes for a performance while it's aside, so it goes on just as if you had only let go of the keys. A visit to the challenges disturbs none of them.

### 10. A challenge is won only by you, within its notes

There are seven, and each can be tried in any key. The page plays an opening, and asks you to depose its ruler or crown another in a few notes. Some ask for a mode, or for a note that nobody has played, and the opening's notes count as played. A note more than you're allowed loses. A win that the page demonstrates isn't yours, and the browser keeps those that are.

### 11. No key sticks, and time stops in a hidden tab

Leaving the page in any way, as for another tab, window or address, lets go of every key at that moment, until it's pressed again. So does looking back, or starting anything new. A hidden tab is silent and its clock stops, so a tune or the scale waits. If the computer stalls, that counts for a quarter of a second at most.

### 12. The page suits your screen and your settings

On a laptop or an upright phone, the throne is in view with the controls for looking back. On a phone held either way, so are the supporters, the volume, "Hear the scale" and the keyboard. Each key's number is whole and hides nothing, and you can scroll to every recent note and every performance that's aside. The Transpose slider and the other settings keep their places until a reload.

In a high-contrast theme, the bars, the weights and the line's mark take the theme's colors, and the throne room has its own. The keys are black and white in a dark theme and a light one, and one that's lit has the theme's highlight, with a ring round it.

## Limits

- The answer is an estimate. The votes are in `modes.stet`, and were tuned by hand.
- A reload keeps only your wins, and a performance can't be saved.
- Replaying and listening shorten long rests. A silence is recorded only until its phrase has ended and no challenger or mode is waiting, so a long rest may come back as 0.75 seconds. The rulers and their modes are the same either way.
- Each of the twelve notes has one spelling, so G♯ is always written A♭.
- Stet's pages are experimental, and this one has been tried only in Chromium. No test has a real sound card or a real high-contrast theme, and none judges the tone.

## What's proved, and what's only tested

To the court, a performance is a list of events: presses, releases and ticks of 25 ms. The proofs hold for every such list, and count time in ticks. It's proved that the court never panics or loops forever, though memory could run out. It's also proved that Free play, a past moment, a replay and a challenge each hold the judgment of just the events that they were given, so the proofs apply to all four (`hearing`, `court`).

**Turning keys and time into events is only tested, and so is all that the page draws, lights, sounds and saves.** That goes for every rule below.

| Rule | This is proved | This is only tested |
|-|-|-|
| 1. Points | A note is marked as a phrase's first or last exactly by the silences (`phrasing`). A candidate's points are those of its best mode, which has a lone third if there is one (`evidence`, `thirds`). | Each note weighs as described, and the votes give sensible answers for scales and known tunes. The proofs hold whatever those numbers are. |
| 2. Throne | There's room for one ruler, and no event empties the throne. A note is crowned, and joins the line, exactly when it has led by 30 points for 1.5 seconds. No reign is shorter, and a new ruler has the most points (`succession`, `throne`, `court`). | The bell rings. |
| 3. Mode | A named mode's third is a recent note, and there's a named mode whenever either third has 1%. It changes exactly when another has been the best for 0.5 seconds, or at once where there's no wait. The drone has the ruler at the bottom, and no unplayed note but the ruler and its fifth (`thirds`, `steadiness`, `speaker`). | The drone does have the fifth and the third. The headline and the drone go by the named mode. |
| 4. Evidence | The table has the ruler, or else the front runner, and the strongest other note. Each figure is a share times a vote, each column adds up to the points, and the throne room is given the same figures. The challenger's clock belongs to the note that's leading (`tally`, `tableau`, `contest`). | The race shows the right lead. The table goes by the best mode, and keeps within 0.4 seconds. |
| 5. Scale | The scale is that of the ruler and its named mode. Its notes are just the numbered ones, in order, for 0.4 seconds each. No numbered key votes against the ruler in that mode, and a key is 3 only if it's a recent note (`scale`, `thirds`). The compiler checks that clicking the button, and sounding one of the notes, give the court no event (`recital`). | The six modes have the right steps. The scale that plays is the one on the keys, the whole of it is silence to the court, and stopping it leaves nothing sounding. |
| 6. Replay | Transposing by any amount moves the ruler at every moment, and keeps its named mode and points. Each ruler in the line has the same mode and lead, and is crowned at the same place in the melody (`transposition`). | A replay is given the transposed performance, and plays all of it. |
| 7. Looking back | A moment is the performance's own events up to that note or coronation, and the same events always give the same court (`hearing`, `hindsight`). There's a list exactly at a coronation, with the figures, order and sum described, if the library's sort is right (`reasons`). | The controls ask for the right moment, and listening plays the right events. No performance is changed. A moment appears in a quarter of a second. |
| 8. Playing on | A cut leaves the events up to the moment, and then a release for each key that was down (`takes`). | The page then goes on as one on which the rest was never played. |
| 9. Bringing back | A performance of yours is set aside whole, and comes back identical, with no key down. The others keep their order, and none is lost but the oldest of eleven. Bringing one back loses none, and nor does leaving one that you only listened to. A cut one is yours only if your first note is still in it (`takes`). | Your notes are told from a tune's. The buttons have the right names and bring back the right performance, which goes on as if uninterrupted. |
| 10. Challenges | A win has the right note on the throne, in the right mode if one was asked for, within the notes allowed. A note that had to be unplayed wasn't struck in the opening or the attempt (`attempt`). | Each asks for what its words say, counts its opening's notes rightly, and can be won in all twelve keys. The Exile's hint wins as written. Only your own wins are saved. |
| 11. Keys and time | Nothing is proved. | All of it is tested, and so is that the clock can rest once the court has settled. Going Back and to another address are real, but the other ways of leaving are just the browser's events. |
| 12. Screen | Nothing is proved. | All of it is tested: the layout at 1280×800, 390×800 and 844×390, and the contrast in Chromium's two emulated themes, with the votes hidden. |

A few things are checked as the page runs. No key may be down when a replay waits for the court to settle, which is then proved to end, or when a performance is set aside, brought back or cut. A moment or a performance that's chosen has to exist. `stet check -v` lists these, with some indexes and sums outside the court.

## The code

    stet test              # runs the tests, some of them in Chromium
    stet test --scripts    # also tests the built page, with node and `chromium` on the PATH
    stet prove             # proves the claims
    stet release           # writes the site to site/dist

The page is in `site/src`. Any tests of a module `x.stet` are beside it in `x.tests`, and its views' styles are in `x.css`.

| Part | Modules |
|-|-|
| The judgment | `notes`, `modes`, `performance`, `memory`, `evidence`, `throne`, `naming`, `court`, `hearing` |
| Its proofs | `succession`, `transposition`, `phrasing`, `thirds`, `steadiness`, `hindsight` |
| Things to play | `notation`, `tunes`, `scale`, `challenges`, `attempt` |
| What's kept | `own` has your performances, by the rules in `takes`, and `progress` has your wins. |
| Scenes | `stage` has the scene on show, and `session` has the ways from one to another. |
| Playing | `fingers` and `script` give events to `performer`, which sounds them and has the court hear them. `recital` plays the scale. |
| Time | `clocks`, `visibility` |
| Sound | `speaker`, `synth`, `accompaniment` |
| What to show | `keys`, `tableau`, `contest`, `tally`, `reasons`, `wording` |
| Views | `app`, `keyboard`, `throne_room`, `courtier`, `recent_notes`, `race`, `ledger`, `look_back`, `hear_scale`, `primer`, `challenge_panel` |
| The Free play panel | `free_play`, `tune_picker`, `set_aside`, `lineage`, `coronation_list`, `replay_controls` |

The page's tests share the helpers in `playing.tests`. Four other files of tests have no module: `example`, which plays the example above, `listening`, `endings` and `layout`.

The scripts in `site/test` run the built page in Chromium, through the modules in `site/test/studio`. `sound.mjs` measures its sound, `contrast.mjs` looks at its pixels, `leaving.mjs` leaves it with keys down, and `half_hour.mjs` times looking back over 7,200 notes.

The page uses Stet's look, tabs, icons and data table, and leaves out these parts:

- `widgets/shortcuts` runs a command at a press, but a piano also needs to hear each key come up.
- `widgets/tooltips` and `widgets/list_keys` aren't needed, since a past ruler has its facts written on it, and is a plain button that Tab reaches.
- `widgets/menus` would hide the performances that are set aside, and an open menu would take the piano's letters to search with.
- `widgets/range_slider` has two thumbs.
- `extra/undo` would keep a whole copy for every step, where looking back needs any moment of half an hour.
- `sound` makes samples one by one, and the browser's oscillators are enough.
