// A toy freight train whose couplings have free play.
import widgets/toasts
import ./caption { Caption }
import ./chart { Chart }
import ./closeup { CloseUp }
import ./frames  // Importing this starts its loop.
import ./guide { Guide }
import ./history
import ./keys
import ./layouts
import ./overview { Overview }
import ./scenes { Scene }
import ./toolbar { Toolbar }
import ./yard { Yard }

view Page() {
  <main
    class="light"
    on.keydown={keys.press(event)}
    on.keyup={keys.release(event)}
    on.pointerup={history.leave_drag(event)}
    on.pointercancel={history.leave_drag(event)}
  >
    <header>
      <h1>"Slack in a Freight Train"</h1>
      <SceneButtons/>
    </header>
    <Caption/>
    <section class="panel" aria-label="The railway">
      <CloseUp/>
      <p class="hints">
        <span>"↑ Drag any wagon. Yank it hard, and the train parts."</span>
        <span>"↓ This is the whole line. Pull its knobs to bend it."</span>
      </p>
      <Overview/>
      <Toolbar/>
    </section>
    <div class="bench">
      <Chart/>
      <Yard/>
      <Guide/>
    </div>
    <toasts.ToastList/>
  </main>
}

view SceneButtons() {
  <div class="scenes" role="group" aria-label="Scenes">
    for scene in Scene.all {
      <button
        class="small"
        aria-pressed={layouts.scene == scene}
        on.click={layouts.press_scene_button(scene)}
      >
        {scene.title}
      </button>
    }
  </div>
}
