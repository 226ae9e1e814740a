// The address always says which railway is on the page. So a reload keeps the player's work, and
// the browser's Back undoes a change to it.
import router
import ./link
import ./railway { Layout }
import ./scenes { Scene }

pub fn of_layout(layout: Layout) -> Href { "?railway={link.write(layout)}" }

// The pointers that are on a knob or a slider, and whether they've made their step back yet.
var dragging = Set<Int>()
var has_drag_stepped = false

pub fn begin_drag(event: PointerEvent) {
  if event.button == 0 { @dragging.add(event.id) }
}

pub fn end_drag(event: PointerEvent) {
  @dragging.swap_remove(event.id)
  if @dragging.is_empty() { end_drags() }
}

pub fn end_drags() {
  @dragging = Set()
  @has_drag_stepped = false
}

// All that changes during a drag is one step back, however many fingers join in. Otherwise changes
// that have the same `control` make one step, until a pointer is next pressed.
pub fn keep_layout(layout: Layout, control: Str) {
  if layout_code() == link.write(layout) { return }

  // After Back, the address is an earlier step's, which mustn't be overwritten.
  if @has_drag_stepped and router.arrival != :back_forward {
    router.replace(of_layout(layout))
  } else {
    router.step(of_layout(layout), name: control)
    @has_drag_stepped = not @dragging.is_empty()
  }
}

pub fn keep_scene(next: Scene) {
  if layout_code() is not none or scene() != next { router.step("?scene={next.name}") }
}

pub fn layout_code() -> Text? { router.query("railway") }

// The scene to show if there's no layout.
pub fn scene() -> Scene { Scene.from_name(router.query("scene") else "") else :hills }
