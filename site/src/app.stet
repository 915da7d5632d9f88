// Whose Page Is That: a puzzle in which you give a band its scattered pages back.
import icons { Icon }
import widgets/tooltips
import ./playback
import ./sound/speaker { Speaker, WebAudio }
import ./views/bandstand { Bandstand }
import ./views/desk { Desk }
import ./views/notebook { Notebook }
import ./views/podium { Podium }
import ./views/score { Score }
import ./views/tracer { Tracer }

with Speaker = WebAudio {}

view Page() {
  <main>
    <Header/>
    <Bandstand/>
    <Podium/>
    <div class="workspace">
      <Score/>
      <Desk/>
      <Tracer/>
      <Notebook/>
    </div>
    <tooltips.Tooltips/>
  </main>
}

view Header() {
  live sound_label = if playback.is_muted { "Turn the sound on" } else { "Turn the sound off" }

  <header>
    <h1>"Whose Page Is That"</h1>
    <div class="tools">
      <button
        class="ghost icon"
        aria-label={@sound_label}
        data-tip={@sound_label}
        on.click={playback.toggle_sound()}
      >
        <Icon name={if playback.is_muted { icons.volume_x } else { icons.volume_2 }}/>
      </button>
    </div>
  </header>
}
