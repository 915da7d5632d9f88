// The room that the page keeps when a playing starts. A browser scrolls a page that gets shorter,
// whether that's above the window or at its foot.
import browser
import page

// The stage is everything above the workspace, and this is its box in the window.
pub var held: page.Rect? = none

// This has to be called before the page is redrawn.
pub fn hold() { @held = measure() }

pub fn release() { @held = none }

// A page that's at its top has nowhere to scroll back to.
fn measure() -> page.Rect? {
  if window.scroll_y > 0.0 { page.rect("#stage") } else { none }
}

// The room at the foot goes as it leaves the window, and the rest at the top of the page. A window
// of another width has another layout.
task give_back {
  run while @held is not none

  loop {
    await Window.wait_for(["scroll", "resize"])
    @held = if @held is some(before) and measure() is some(now) and now.width == before.width {
      page.Rect { ..before, y: max(before.y, now.y) }
    } else {
      none
    }
  }
}
