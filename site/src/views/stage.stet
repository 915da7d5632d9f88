// Everything above the workspace, with the room that's kept so that a playing can't scroll the
// page.
import ../room

pub view Stage(children: view()) {
  <div>
    <div id="stage" class="stage" style.min-height="{room.held?.height else 0.0}px">children()</div>
    if room.held is some(box) {
      <div class="prop" style.--from="{box.y + box.height}px"></div>
    }
  </div>
}
