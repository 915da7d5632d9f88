// The page's title, the march's, and the buttons that aren't moves in the game.
import browser
import icons { Icon }
import router
import widgets/toasts
import ../library
import ../playback
import ../rules/notes
import ./forecast { Forecast }
import ./help { Help }

action copy_link() {
  skip if running

  if await Clipboard.write("{window.origin}{router.url}") {
    toasts.show("Link copied. It opens this march, scattered in the same way.", kind: :success)
  } else {
    toasts.show("The link couldn't be copied. It's in the address bar.", kind: :error)
  }
}

pub view Header() {
  var is_choosing_wind = false
  var is_helping = false
  live game = library.game

  // A playing that's still waiting for its sound mustn't start behind a dialog.
  task make_way_for_dialog {
    run while @is_choosing_wind or @is_helping

    playback.stop_unless_started()
  }

  <header>
    <h1>"Whose Page Is That"</h1>
    <p class="billing">
      <b>{@game.march.title}</b>
      " in {notes.letter(@game.march.tonic)} · {@game.wind.label} no. {@game.number}"
    </p>
    <div class="tools">
      <button class="ghost new" aria-label="New march" on.click={@is_choosing_wind = true}>
        <Icon name={icons.wind}/><span class="wide-only">"New march"</span>
      </button>
      <Tool label="Copy a link to this march" on.click={copy_link()}>
        <Icon name={icons.link}/>
      </Tool>
      <Tool
        label={if playback.is_muted { "Turn the sound on" } else { "Turn the sound off" }}
        on.click={playback.toggle_sound()}
      >
        <Icon name={if playback.is_muted { icons.volume_x } else { icons.volume_2 }}/>
      </Tool>
      <Tool label="How to play" on.click={@is_helping = true}>
        <Icon name={icons.circle_question_mark}/>
      </Tool>
    </div>
  </header>
  if @is_helping { <Help on.close={@is_helping = false}/> }
  if @is_choosing_wind { <Forecast on.close={@is_choosing_wind = false}/> }
}

view Tool(label: Str, children: view(), ...button) {
  <button class="ghost icon" aria-label={label} data-tip={label} ...>children()</button>
}
