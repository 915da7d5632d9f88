// What has gone wrong with the save. These take up room in the page, since anything that floated
// could cover the picture.
import ../library

pub view SaveNotices() {
  if library.has_save_failed {
    <p class="alert warning" role="alert">"Your changes couldn't be saved on this device."</p>
  }
}
