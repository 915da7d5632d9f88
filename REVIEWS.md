# Reviews

## 2027-01-08, of 697ced4

One bug. Everything was tried on the built page in headless Chromium, with phones emulated. Nobody listened to the sound.

### The bug

**On a phone, after a miss, tapping Clear can pay for a cue, and the cue button can't be read.**

- **Input.** At 390 by 664, with touch, open `?wind=breeze&march=4`. Swap Flute and Horn, which is a miss. Choose Flute, Cornet and Horn. Tap the "ar" of Clear, at (330, 397).
- **The right answer.** The group is cleared, and the tally stays at 2 points. Only asking for a cue costs a point. The cue button should also be readable as "Cue bar 1", since README.md says that it names the bar that you'll pay for.
- **What it did.** It cued Flute, Cornet and Horn in bar 1, and the tally went to 3 points, which is over par and can't be undone. The cue button is 28 pixels wide. Its label lies over Clear and runs off the screen, showing "Cue b" with no bar, and the page is 411 pixels wide and scrolls sideways. With nobody chosen it's 430.
- **How far it goes.** Taps at x = 324 and 336 pay too, and those at 315 and 320 don't. It also happens at widths of 393 and 412, and with a mouse in a window 390 wide. After a miss, the label overflows at every width tried from 390 to 440, and in Gale 17 as well. At 320, "Choose 3 more" runs off the screen before any move. Another font may shift these numbers.

### For the owner to decide

README.md names each of these, and each was seen.

1. **A stray page is heard in the middle, and not from its player's seat.** In Breeze 4, a first cue of Flute, Cornet and Horn is at 50%. The ticket asks for seats "in the march, the score and cues alike", so cues are still one lump until someone is pegged. But seats would tell the ear who played what, which the picture doesn't show.
2. **The last swap scrolls the page, with the whole picture in sight.** The ticket asks that it stay still. In Breeze 4, swap Flute with Cornet and then Horn, and finish by the tracing paper's offer. At 390 by 664 the page scrolls 77 pixels, though the picture stays where it is on screen. At 1366 by 650, either the picture drops 23 pixels or the page scrolls 22.
3. **The tracing paper offers a swap that it knows will miss.** In Gale 17, cue the whole band in bar 1, and trace Flute as read by Clarinet. Take "Swap Clarinet and Flute", and swap back. It's offered again, above "That page has already been on the Flute's stand", and costs 2 more points.
4. **One unreadable field loses that game's good moves.** Save Breeze 4 with the moves `[{"swap":[0,1]},{"cue":[[0,1,2],8]}]`, or with the first of them and `"points":"x"`. It opens afresh, with the notice. A move that's only forbidden keeps those before it.

Two tabs that move in one march at the same instant keep just one of the moves, with no notice. An earlier ticket accepted that.

### What else was tried, and held

- **The rules.** 38 random games, in all four winds, against a separate model of the notes heard, the points, free cues, the names offered, the marks and the guess.
- **The sound.** Every seat's place in all four bands. 960 bars of the score, mostly the end seats alone, through a copy of the echo at six sample rates from 8 to 48 kHz, where the highest peak was 0.91.
- **Scrolling.** 905 playings, started at random by mouse, finger and key on screens from 320 to 1440 wide. The picture was always whole and uncovered, and the page stayed still in the 727 that began with it in sight.
- **Doing things twice.** Double clicks on offers and on Swap back, held keys, keys in dialogs and on the slider, a canceled drag, and ten odd links.
- **Saves.** Eleven damaged ones, full storage that's then freed, Back to a frozen page, and two tabs that move or mark at once. A save of all 3,996 marches and a game of 1,000 turns each open in under a second.
