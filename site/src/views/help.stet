// How to play.
import widgets/dialog
import widgets/shortcuts
import ../hand { click_reach }
import ../keys
import ../rules/game { points_per_miss }
import ../rules/instrument { Instrument }
import ../rules/notes { Note, shifted }
import ../words
import ./plot { Contour, Scale }

const sample_page = [
  Note { start: 0, length: 4, pitch: 72 },
  Note { start: 4, length: 2, pitch: 76 },
  Note { start: 6, length: 2, pitch: 79 },
  Note { start: 8, length: 8, pitch: 74 },
]

const sample_readers = [Instrument.flute, Instrument.horn, Instrument.tuba]

pub view Help(on.close) {
  <dialog.Dialog aria-label="How to play" class="help" on.close={on.close()}>
    <h2 tabindex="-1" autofocus>"How to play"</h2>
    <p>
      "Every instrument sounds a fixed number of semitones above or below what it reads. "
      "So one page makes the same shape in anyone's hands, and its height tells you whose."
    </p>
    <div class="samples">
      for reader in sample_readers {
        <figure class={reader.name}>
          <svg aria-hidden="true">
            <Contour
              notes={shifted(sample_page, reader.shift)}
              scale={Scale { lowest: 48, highest: 82 }}
              head_radius={3.5}
            />
          </svg>
          <figcaption>"{reader.label} {words.signed(reader.shift)}"</figcaption>
        </figure>
      }
    </div>
    <ol>
      <li>
        <b>"Cue"</b>
        " three or more musicians for one bar. Unsure of their pages, they play softly and melt"
        " into one sound. A larger group tells you more, but is harder to untangle."
      </li>
      <li>
        <b>"Trace"</b>
        " a part from the score, and slide it until it fits what you heard. If two parts look "
        "alike, try another bar. If two players share a shift, cue them apart."
      </li>
      <li>
        <b>"Swap"</b>
        " two pages by tapping or clicking both. A page that reaches its owner is pegged, and "
        "that part rejoins the march."
      </li>
    </ol>
    <p>
      "A finger never drags a page, so a swipe scrolls wherever on the band it starts. A mouse can "
      "drag one to another stand, but a press that's let go within {click_reach} pixels of where it "
      "began is a click on that page."
    </p>
    <p>
      "A cue costs 1 point, and a swap that helps nobody costs {points_per_miss}. Only swapping "
      "straight back is free, so undo a miss before you make another swap. Listening again costs "
      "nothing. Every note is drawn, so you can play with the sound off."
    </p>
    <p>
      "On headphones, you hear each musician from their seat, with the first on your left and the "
      "last on your right. Anyone playing a stray page stays in the middle until they're pegged, "
      "and the tracing is always there."
    </p>
    <h3>"The pencil"</h3>
    <p>
      "Press the pencil under a stray page to write in whose it may be, or to rub a name out. "
      "Marks travel with their page. A page can't belong to a pegged musician, or to anyone whose "
      "stand it has been on, so those names are rubbed out for you."
    </p>
    <p>
      <b>"Hear the tracing"</b>
      " plays the traced part alone, where it lies. "
      <b>"Hear my guess"</b>
      " plays the cue as it would have been if your marks were right. Only pegged pages and those "
      "with exactly one name join in. "
      <b>"Hear what's left"</b>
      " plays the notes that your guess doesn't account for."
    </p>
    <p>
      "Notes that are accounted for turn faint, and 1/2 means that one of two in unison is left. "
      "A hollow diamond is a guessed note that wasn't heard. None of this costs a point."
    </p>
    <details>
      <summary>"Keys"</summary>
      <p>"The number keys choose musicians, from left to right."</p>
      <shortcuts.Sheet commands={keys.commands}/>
    </details>
    <button class="primary" on.click={on.close()}>"Back to the band"</button>
  </dialog.Dialog>
}
