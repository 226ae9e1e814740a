// The line above the pictures, which tells of any coupling that's undone, or else of the scene.
import ./layouts
import ./scenes
import ./session

pub view Caption() {
  live partings = session.railway.train.partings()
  live bunched = session.railway.train.still_bunched()

  <p class="caption" role="status">
    if not @partings.is_empty() {
      <b data-state="parted">"The train has parted {place_of(@partings)}."</b>
      if @bunched.is_empty() {
        " Push it together to couple up, or press Reset."
      } else {
        " " <b data-state="bunched">"It's uncoupled {place_of(@bunched)}, but still bunched."</b>
      }
    } else if not @bunched.is_empty() {
      <b data-state="bunched">"The train is uncoupled {place_of(@bunched)}, but still bunched."</b>
      " Draw the front away to part it."
    } else if layouts.scene is some(scene) {
      "{scenes.caption(scene)}"
    } else {
      "This railway is your own. Give it a nudge."
    }
  </p>
}

fn place_of(couplings: [Int]) -> Text {
  match couplings {
    [1] => "behind the engine"
    [number] => "between wagons {number - 1} and {number}"
    else => "in {couplings.size} places"
  }
}
