# Reviews

## 2027-01-09, of 6f8db69

**No bug found.** I played the built page in Chromium, with key, mouse and touch events, and watched which oscillators it started and stopped. Nobody listened to it, and no other browser was tried.

- **The proved rules.** 30 random performances, with chords, instant taps, and lengths on either side of 0.75 and 1.5 seconds, agreed with a separately written model on every candidate's points, the headline and 333 coronations. So did their past moments, and their replays from 12 semitones lower to 12 higher. The table of votes and each coronation's list added up.
- **The scale.** The ticket's eight cases, its pace in real time, and a hidden tab. In 16 random runs of up to 250 keys, clicks and waits, the numbers, the drone and the lit keys always matched the headline and the sound.
- **Input.** Three fingers, a canceled touch, a drag off the keyboard, a held Enter, leaving the tab with a key down, and playing with the focus on other controls.
- **Size.** In an hour's performance of 14,400 notes and 903 rulers, a past moment took about 50 ms. The sound kept time through 4,800 quick notes.
- **Layout.** Pictures at the ticket's three sizes, and the scale's button at widths from 320 to 1,490.

### For the owner to decide

README.md allows each of these, but a player could be hurt or misled. The worst comes first, and the keys are written as in TICKET.md.

1. **Should a second cut lose the original performance?** Play the passage, which has 13 notes. Go to note 9 and "Play on from here", and then do the same at note 8. "Bring back my performance" now swaps 8 notes and 9, and the 13 have gone without warning, though nothing new was played. One cut and then a tune loses them too.
2. **Should one stray key lose it?** Play the passage, choose Greensleeves, strike one key, and choose Happy Birthday. What's brought back is the start of Greensleeves and that key. The passage has gone without warning.
3. **Should a reload lose both performances?** It does, and there's no way to save one.
4. **Should the scale be spelled in its own key?** `j:4 e t j:4` gives B major, whose numbered keys read B C♯ E♭ E F♯ A♭ B♭. A learner who looks it up will find D♯, G♯ and A♯.
5. **Should the numbers go when the third fades?** Play the opening, and then `g:4 a:4` nine times. "C major rules" becomes "C rules", and all the numbers but 1 and 5 go. The page says "Play its third to say", while both Es are still among the recent notes, with under 1% of the weight. This bears on the open question in README.md.
6. **Should a replay keep long rests?** A rest of 10 seconds after the opening comes back as 0.75 seconds.
