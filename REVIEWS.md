# Reviews

## 2027-01-08, of 697ced4

One bug. Everything was tried on the built page in headless Chromium, with phones emulated. Nobody listened to the sound.

### The bug

**On a phone, after a miss, tapping Clear can pay for a cue, and the cue button can't be read.**

- **Input.** At 390 by 664, with touch, open `?wind=breeze&march=4`. Swap Flute and Horn, which is a miss. Choose Flute, Cornet and Horn. Tap the "ar" of Clear, at (330, 397).
- **The right answer.** The group is cleared, and the tally stays at 2 points. Only asking for a cue costs a point. The cue button should also be readable as "Cue bar 1", since README.md says that it names the bar that you'll pay for.
- **What it did.** It cued Flute, Cornet and Horn in bar 1, and the tally went to 3 points, which is over par and can't be undone. The cue button is 28 pixels wide. Its label lies over Clear and runs off the screen, showing "Cue b" with no bar, and the page is 411 pixels wide and scrolls sideways. With nobody chosen it's 430.
- **How far it goes.** Taps at x = 324 and 336 pay too, and those at 315 and 320 don't. It also happens at widths of 393 and 412, and with a mouse in a window 390 wide. After a miss, the label overflows at every width tried from 390 to 440, and in Gale 17 as well. At 320, "Choose 3 more" runs off the screen before any move. Another font may shift these numbers.

### For the owner to decide

README.md names each of these, and each was seen.

1. **A stray page is heard in the middle, and not from its player's seat.** In Breeze 4, a first cue of Flute, Cornet and Horn is at 50%. The ticket asks for seats "in the march, the score and cues alike", so cues are still one lump until someone is pegged. But seats would tell the ear who played what, which the picture doesn't show.
2. **The last swap scrolls the page, with the whole picture in sight.** The ticket asks that it stay still. In Breeze 4, swap Flute with Cornet and then Horn, and finish by the tracing paper's offer. At 390 by 664 the page scrolls 77 pixels, though the picture stays where it is on screen. At 1366 by 650, either the picture drops 23 pixels or the page scrolls 22.
3. **The tracing paper offers a swap that it knows will miss.** In Gale 17, cue the whole band in bar 1, and trace Flute as read by Clarinet. Take "Swap Clarinet and Flute", and swap back. It's offered again, above "That page has already been on the Flute's stand", and costs 2 more points.
4. **One unreadable field loses that game's good moves.** Save Breeze 4 with the moves `[{"swap":[0,1]},{"cue":[[0,1,2],8]}]`, or with the first of them and `"points":"x"`. It opens afresh, with the notice. A move that's only forbidden keeps those before it.

Two tabs that move in one march at the same instant keep just one of the moves, with no notice. An earlier ticket accepted that.

### What else was tried, and held

- **The rules.** 38 random games, in all four winds, against a separate model of the notes heard, the points, free cues, the names offered, the marks and the guess.
- **The sound.** Every seat's place in all four bands. 960 bars of the score, mostly the end seats alone, through a copy of the echo at six sample rates from 8 to 48 kHz, where the highest peak was 0.91.
- **Scrolling.** 905 playings, started at random by mouse, finger and key on screens from 320 to 1440 wide. The picture was always whole and uncovered, and the page stayed still in the 727 that began with it in sight.
- **Doing things twice.** Double clicks on offers and on Swap back, held keys, keys in dialogs and on the slider, a canceled drag, and ten odd links.
- **Saves.** Eleven damaged ones, full storage that's then freed, Back to a frozen page, and two tabs that move or mark at once. A save of all 3,996 marches and a game of 1,000 turns each open in under a second.

## 2027-01-08, second review, of f2e5bfa

Three more bugs, none of which loses a point or a save. The code hasn't changed since the review above, so its bug stands. This one looked where that one didn't, again on the built page in headless Chromium, with phones emulated. Nobody listened to the sound.

### The bugs

**1. Leave the page while it plays and come back, and the picture shows other notes than those that sound.**

- **Input.** With the sound on, open `?wind=breeze&march=4`. Swap Flute with Cornet, then Horn, then Tuba, which starts the finished march. Three seconds in, go to another page in the same tab. Five seconds later, press Back.
- **The right answer.** The music has stopped, or it goes on in step with the picture. SPEC.md says that everything heard can also be seen, and README.md that "at each step the notes that are lit are those that sound".
- **What it did.** The sound went on from bar 2, while the picture and its caption showed bar 5. They stayed five seconds apart, until the picture ended and cut the music off at the end of bar 6. The page's output matched the march at 3.6 seconds, with a correlation of 0.997, when the picture was at 8.5.
- **How far it goes.** Back and then Forward does the same, and so does a cue. After 1.2 seconds away from a cue of Flute, Cornet and Horn, beat 2 sounded while beat 3¾ was lit. It takes coming back before the playing would have ended, which for the march is 16.6 seconds. A tab that's only frozen stays in step.

**2. At 640 pixels wide, tapping "Stop the march" can open another puzzle, and Next can't be read.**

- **Input.** At 640 by 360, with touch, finish Breeze 4 as above. While the march plays, tap the "ch" of "Stop the march", at x = 565.
- **The right answer.** The march stops, and the finished game stays on show, with a readable "Next: a gust".
- **What it did.** It left for a new Gust march, which is then saved as opened. Next is 18 pixels wide. Its white label lies over "Stop the march" and runs off the screen, and the page is 655 pixels wide.
- **How far it goes.** Next is squeezed from 637 to 640 wide while the march plays, and from 620 to 640 once it has stopped. That's a small phone on its side, or half of a 1280 screen. It looks like the first review's bug, but needs no miss, and is in the finale. Another font may shift these numbers.

**3. In a high-contrast theme, the notebook's line for the cue on show can't be read.**

- **Input.** Emulate `forced-colors: active`, as Windows' contrast themes set it. In Gale 17, press 1, 2, 4 and C, and trace the Flute part.
- **The right answer.** "Bar 1: Piccolo, Flute and Cornet" is readable, as it is without the theme.
- **What it did.** The line is white on cream in the light theme, and black on dark brown in the dark one. So is the chosen bar's tab, and the traced card's name is nearly as faint. The game can still be played, since the caption under the picture says the same.

### For the owner to decide

1. **On a phone, a swipe to scroll can cost 2 points.** In Gale 17 at 390 by 664, put a finger on Trombone's stand and swipe up 120 pixels, as you would to reach the picture. The page doesn't scroll, and it's "Clarinet and Trombone: a miss". README.md says that a drag swaps, but with two rows, scrolling from a stand in the lower one is the same gesture.
2. **At a headset's sample rate, the echo outlasts turning the sound off.** Hear the score of Gale 17's bar 1 at 8 kHz, and turn the sound off. More than a second later, the output still peaks at 0.007, against the music's 0.48. At 48 kHz it's gone by then. The ticket asks for silence on both sides, though this is faint.

### What else was tried, and held

- **Two tabs at random.** 3,000 clicks, taps, keys and steps through the history, in all four winds, with a live audio context. Nothing threw, the tabs agreed on turns and marks, and 60 reloads changed neither. No two playings overlapped, and none sounded without the picture or while muted.
- **The tracing paper.** In 60 games of random groups and swaps, all 275 offers without a warning were right, including 187 from a cue whose pages had since moved.
- **Keys and pointers.** Finishing by the keys alone, C with each modifier, shortcuts in a pencil's menu, two fingers on two stands, right and middle drags, Back during a drag, and letting go of the tracing outside the picture.
- **Failures.** Storage that's blocked outright, and a synthesizer that fails to download and then arrives.
- **Sizes.** Buttons' labels from 320 to 1100 wide, in five states, where nothing else new overflowed. The score at 96 and 192 kHz doesn't distort, and a whole Gale's march starts in 0.4 seconds.
