// The address always says which railway is on the page, so that a reload keeps the player's work.
import router
import ./link
import ./railway { Layout }
import ./scenes { Scene }

pub fn of_layout(layout: Layout) -> Href { "?railway={link.write(layout)}" }
pub fn of_scene(next: Scene) -> Href { "?scene={next.name}" }

pub fn layout_code() -> Text? { router.query("railway") }

// The scene to show if there's no layout.
pub fn scene() -> Scene { Scene.from_name(router.query("scene") else "") else :hills }
