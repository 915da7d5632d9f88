// The button that gives a cue.
import icons { Icon }
import ../session

pub view Podium() {
  <div class="podium">
    <button class="primary" disabled={not session.can_cue} on.click={session.give_cue()}>
      <Icon name={icons.wand}/>"Cue bar {session.bar + 1}"
    </button>
  </div>
}
