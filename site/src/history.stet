// What one step of the browser's Back undoes. Each step is an address.
//
// - Opening a scene begins a new step.
// - So does a change to the layout, unless it joins the latest step, as `keep_change` decides.
// - Whatever leaves the address as it was makes no step.
import router
import ./address
import ./link
import ./railway { Layout }
import ./scenes { Scene }
import ./track { Post }

// What the player has changed. `loads` has the first wagon of a click, a sweep or Load all.
pub type Change = bend(Post) | loads(from: Int) | length | free_play | handbrakes

// A drag lasts from when a pointer lands on a knob or a slider until the last one has left them.
data Drag { pointers: Set<Int> = Set(), has_step: Bool = false }
var drag = Drag {}

pub fn keep_scene(scene: Scene) {
  if address.layout_code() is none and address.scene() == scene { return }
  router.step(address.of_scene(scene))
}

// A change joins the latest step if that was made during the drag that's still going on, whatever
// other fingers have done meanwhile. It also joins if it repeats the change that made that step,
// and no pointer has been pressed since, as in a run of key presses or a sweep over the tiles.
pub fn keep_change(change: Change, layout: Layout) {
  if address.layout_code() == link.write(layout) { return }

  // After Back, the address is an earlier step's, which mustn't be overwritten.
  if @drag.has_step and router.arrival != :back_forward {
    router.replace(address.of_layout(layout))
  } else {
    router.step(address.of_layout(layout), name: step_name(change))
    @drag.has_step = not @drag.pointers.is_empty()
  }
}

// The router tells a repeat by its name, and takes a change with no name as never being one.
fn step_name(change: Change) -> Text {
  if change == :handbrakes { "" } else { "{change}" }
}

// A knob or a slider calls this as it's pressed.
pub fn join_drag(event: PointerEvent) {
  if event.button == 0 { @drag.pointers.add(event.id) }
}

// The page calls this for each pointer that comes up or is canceled, wherever that is.
pub fn leave_drag(event: PointerEvent) {
  @drag.pointers.swap_remove(event.id)
  if @drag.pointers.is_empty() { @drag = Drag {} }
}

// A pointer that comes up in another window may never be reported.
task end_drag_on_leaving {
  loop {
    await Window.wait_for(["blur"])
    @drag = Drag {}
  }
}
