// What has gone wrong with the save. These take up room in the page, since anything that floated
// could cover the picture.
import ../library
import ../rules/diary { Loss }

table message(loss: Loss) -> Str {
  :all  => "Your saved games couldn't be read, and have been left out."
  :part => "Part of your saved games couldn't be read. The rest has been kept."
}

pub view SaveNotices() {
  if library.loss is some(loss) {
    <p class="alert warning" role="alert">
      <span>{message(loss)}</span>
      <button class="small" on.click={library.dismiss_loss()}>"Dismiss"</button>
    </p>
  }
  if library.has_save_failed {
    <p class="alert warning" role="alert">"Your changes couldn't be saved on this device."</p>
  }
}
