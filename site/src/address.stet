// The address always says which railway is on the page. So a reload keeps the player's work, and
// the browser's Back undoes a change to it.
import router
import ./link
import ./railway { Layout }
import ./scenes { Scene }

pub fn of_layout(layout: Layout) -> Href { "?railway={link.write(layout)}" }

// Changes that have the same `control` make one step back, until the pointer is next pressed.
pub fn keep_layout(layout: Layout, control: Str) {
  if layout_code() != link.write(layout) { router.step(of_layout(layout), name: control) }
}

pub fn keep_scene(next: Scene) {
  if layout_code() is not none or scene() != next { router.step("?scene={next.name}") }
}

pub fn layout_code() -> Text? { router.query("railway") }

// The scene to show if there's no layout.
pub fn scene() -> Scene { Scene.from_name(router.query("scene") else "") else :hills }
