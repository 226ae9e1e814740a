// Which layout is on the page: a scene's, a link's, or one that the player has changed.
import router
import widgets/toasts
import ./address
import ./coupling { Play }
import ./gaze
import ./history { Change }
import ./link
import ./playback
import ./railway { Layout, Railway }
import ./scenes { Scene }
import ./session
import ./track { Height, Post }
import ./vehicle { Cargo }

// This is none once the player has changed the track or the train.
pub var scene: Scene? = :hills

// The wagons that have been cut off the tail wait here in order, so that no load or handbrake is
// lost.
data Wagon { cargo: Cargo, has_handbrake_set: Bool = false }
var siding: List<Wagon> = []

// The address opens a railway when the page loads, and after Back or Forward.
task follow_address {
  restart on router.url

  // Any other change of address was made here, to match the page.
  if router.arrival is not :loaded | :back_forward { return }
  if address.layout_code() is some(code) {
    if link.parse(code) is some(layout) {
      switch_to_link(layout)
      return
    }

    toasts.show("That link's railway couldn't be read.", kind: :error)
  }

  if @scene != address.scene() { switch_to_scene(address.scene()) }
}

// A scene's button also makes a step of Back, and ends a pause.
pub fn press_scene_button(next: Scene) {
  switch_to_scene(next)
  history.keep_scene(next)
  playback.resume()
}

// Switching to another railway forgets the wagons that were cut off this one.
fn switch_to_scene(next: Scene) {
  @scene = next
  @siding = []
  session.replace_railway(scenes.open(next), scenes.star(next))
  gaze.jump_to_chosen()
}

fn switch_to_link(take layout: Layout) {
  @scene = none
  @siding = []
  stand_at_start(layout)
}

// Stands a layout's train at its start, whole and still, with the same vehicle chosen.
fn stand_at_start(take layout: Layout) {
  session.replace_railway(Railway(layout), session.chosen)
  gaze.jump_to_chosen()
}

pub fn reset() { stand_at_start(session.railway.layout) }

// Every change that the player makes to the layout ends with this.
fn keep_change(change: Change) {
  @scene = none
  history.keep_change(change, session.railway.layout)
}

pub fn bend(post: Post, height: Height) {
  if session.track.heights[post] == height { return }
  session.bend(post, height)
  keep_change(:bend(post))
}

// Loads the wagons from one number to another, which may be in either order.
pub fn load(from: Int, to: Int, cargo: Cargo) {
  for wagon in 1..=session.railway.train.wagon_count() {
    if min(from, to) <= wagon <= max(from, to) { session.load(wagon, cargo) }
  }

  keep_change(:loads(from))
}

// The engine has none.
pub fn toggle_handbrake() {
  if session.chosen == 0 { return }
  session.set_handbrake(session.chosen, not session.handbrakes.has(session.chosen))
  keep_change(:handbrakes)
}

pub fn release_handbrakes() {
  if session.handbrakes.is_empty() { return }
  for wagon in session.handbrakes.keys() { session.set_handbrake(wagon, false) }

  keep_change(:handbrakes)
}

// Wagons come back from the siding first, and any new ones carry `cargo`.
pub fn set_length(wagons: Size, cargo: Cargo) {
  layout = session.railway.layout
  var stock = List.filled_by(layout.loads.size, index => {
    Wagon { cargo: layout.loads[index], has_handbrake_set: layout.handbrakes.has(index + 1) }
  })

  stock.extend(@siding)
  while stock.size < wagons { stock.push(Wagon { cargo }) }

  @siding = stock[wagons..]
  loads = stock[..wagons].map(it => it.cargo)
  set = List.filled_by(wagons, index => index + 1).filter(n => stock[n - 1].has_handbrake_set)
  stand_at_start(Layout { ..layout, loads, handbrakes: Set.of(set) })
  keep_change(:length)
}

pub fn set_play(play: Play) {
  stand_at_start(Layout { ..session.railway.layout, play })
  keep_change(:free_play)
}
