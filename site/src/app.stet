// Whose Page Is That: a puzzle in which you give a band its scattered pages back.
import widgets/toasts
import widgets/tooltips
import ./keys
import ./library
import ./playback
import ./sound/speaker { Speaker, WebAudio }
import ./views/bandstand { Bandstand }
import ./views/desk { Desk }
import ./views/header { Header }
import ./views/notebook { Notebook }
import ./views/podium { Podium }
import ./views/save_notices { SaveNotices }
import ./views/score { Score }
import ./views/stage { Stage }
import ./views/tracer { Tracer }

with Speaker = WebAudio {}

// No handler can sound anything except through the action that moves the picture along with it.
claim never uses Speaker.play except [playback.play]

view Page() {
  <main on.keydown={keys.press(event)}>
    <Stage>
      <Header/>
      <SaveNotices/>
      // Each march gets a new bandstand, so that all its pages blow in.
      <Bandstand key="{library.game.wind.name} {library.game.number}"/>
      <Podium/>
    </Stage>
    <div class="workspace">
      <Score/>
      <Desk/>
      <Tracer/>
      <Notebook/>
    </div>
    <toasts.ToastList/>
    <tooltips.Tooltips/>
  </main>
}
