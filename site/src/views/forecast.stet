// The dialog that starts a new march, in a wind of the player's choice.
import widgets/dialog
import ../library
import ../rules/game { stars }
import ../rules/wind { Wind }
import ./figures { Figure }
import ./finale { Stars }

pub view Forecast(on.close) {
  <dialog.Dialog aria-label="New march" class="forecast" on.close={on.close()}>
    <h2>"How hard shall it blow?"</h2>
    <div class="winds">
      for wind in Wind.all {
        <button
          class="plain wind"
          on.click={
            library.go_to_new_march(wind)
            on.close()
          }
        >
          <WindCard wind={wind}/>
        </button>
      }
    </div>
    <button on.click={on.close()}>"Stay with this march"</button>
  </dialog.Dialog>
}

view WindCard(wind: Wind) {
  <span class="heading">
    <strong>{wind.label}</strong>
    <small class="record">
      "Par {wind.par}"
      if library.best_points(wind) is some(best) {
        " · your best {best} "<Stars count={stars(best, wind)}/>
      }
    </small>
  </span>
  <span class="lineup">
    for instrument in wind.band() {
      <span class={instrument.name}>
        <Figure instrument={instrument} is_ready={true} is_content={true}/>
      </span>
    }
  </span>
  <span>{wind.blurb}</span>
}
