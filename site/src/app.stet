// A toy freight train whose couplings have free play.
import widgets/toasts
import ./chart { Chart }
import ./closeup { CloseUp }
import ./frames  // Importing this starts its loop.
import ./guide { Guide }
import ./history
import ./keys
import ./layouts
import ./overview { Overview }
import ./scenes { Scene }
import ./session
import ./toolbar { Toolbar }
import ./yard { Yard }

view Page() {
  <main
    class="light"
    on.keydown={keys.press(event)}
    on.keyup={keys.release(event)}
    on.pointerup={history.leave_drag(event)}
    on.pointercancel={history.leave_drag(event)}
  >
    <header>
      <h1>"Slack in a Freight Train"</h1>
      <SceneButtons/>
    </header>
    <Caption/>
    <section class="panel" aria-label="The railway">
      <CloseUp/>
      <p class="hints">
        <span>"↑ Drag any wagon. Yank it hard, and the train parts."</span>
        <span>"↓ This is the whole line. Pull its knobs to bend it."</span>
      </p>
      <Overview/>
      <Toolbar/>
    </section>
    <div class="bench">
      <Chart/>
      <Yard/>
      <Guide/>
    </div>
    <toasts.ToastList/>
  </main>
}

view SceneButtons() {
  <div class="scenes" role="group" aria-label="Scenes">
    for scene in Scene.all {
      <button
        class="small"
        aria-pressed={layouts.scene == scene}
        on.click={layouts.press_scene_button(scene)}
      >
        {scene.title}
      </button>
    }
  </div>
}

view Caption() {
  live partings = session.railway.train.partings()
  live bunched = session.railway.train.still_bunched()

  <p class="caption" role="status">
    if not @partings.is_empty() {
      <b data-state="parted">"The train has parted {place_of(@partings)}."</b>
      if @bunched.is_empty() {
        " Push it together to couple up, or press Reset."
      } else {
        " " <b data-state="bunched">"It's uncoupled {place_of(@bunched)}, but still bunched."</b>
      }
    } else if not @bunched.is_empty() {
      <b data-state="bunched">"The train is uncoupled {place_of(@bunched)}, but still bunched."</b>
      " Draw the front away to part it."
    } else if layouts.scene is some(scene) {
      "{scenes.caption(scene)}"
    } else {
      "This railway is your own. Give it a nudge."
    }
  </p>
}

fn place_of(couplings: [Int]) -> Text {
  match couplings {
    [1] => "behind the engine"
    [number] => "between wagons {number - 1} and {number}"
    else => "in {couplings.size} places"
  }
}
