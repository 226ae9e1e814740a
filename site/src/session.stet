// The railway that's on the page, and the loop that runs it.
import router
import widgets/toasts
import ./address
import ./camera { Camera }
import ./coupling { Play }
import ./grip { Grip, Touch }
import ./link
import ./rail { Rail, millimeters }
import ./railway { Direction, Hand, Layout, Lever, Railway, Throttle }
import ./scenes { Scene }
import ./screen
import ./track { Height, Post }
import ./vehicle { Cargo }

// A hidden tab gets no frames, so a long gap counts as this many milliseconds.
const longest_frame = 100.0

const slow_pace = 0.2

pub var railway = scenes.open(:hills)

// This is none once the player has changed the track or the train.
pub var scene: Scene? = :hills

// The wagons that have been cut off the tail wait here in order, so that no load or handbrake is
// lost.
data Wagon { cargo: Cargo, has_handbrake_set: Bool = false }
var siding: List<Wagon> = []

// For someone who has asked for less motion, nothing moves until they make it.
pub var is_paused = Window.matches_media("(prefers-reduced-motion: reduce)")
pub var is_slow = false

// The vehicle that the close-up follows, and that the buttons act on.
pub var chosen = scenes.star(:hills)
pub live chosen_name = if @chosen == 0 { "Engine" } else { "Wagon {@chosen}" }
live chosen_along = millimeters(@railway.train.vehicles[@chosen].position)

pub var grip: Grip? = none

// A key that's down, and is dragging a vehicle in place of a pointer.
data KeyGrip { code: Text, hand: Hand }
var key_grip: KeyGrip? = none

live hand = if @grip is some(held) { held.hand(@poses) } else { @key_grip?.hand }

// How far along the track the close-up is looking, in millimeters.
var gaze = @chosen_along

pub live camera = Camera(@rail, @gaze, screen.width)
pub live track = @railway.layout.track
pub live rail = Rail(@track)
pub live poses = @rail.poses(@railway.train)
pub live bodies = @railway.train.vehicles.map(vehicle => vehicle.body)

pub live coupling_poses =
  List.filled_by(@couplings.size, index => @rail.at_coupling(@railway.train, index + 1))

pub live couplings = @railway.train.couplings()
pub live brakes = @railway.brakes()
pub live handbrakes = @railway.layout.handbrakes
pub live can_uncouple = @railway.train.can_uncouple(@chosen)

live pace = if @is_paused { 0.0 } else if @is_slow { slow_pace } else { 1.0 }

task run_railway {
  var last_frame = await Window.next_frame(), owed = 0.0
  loop {
    now = await Window.next_frame()
    elapsed = min(now - last_frame, longest_frame)
    last_frame = now

    owed += elapsed * @pace
    milliseconds = owed.floor().to_int_clamped()
    owed -= F64(milliseconds)
    if milliseconds > 0 { @railway.run(milliseconds, hand: @hand) }

    // The close-up keeps still under a hand, or the pointer's place would run away with the wagon.
    if @grip?.touch.picture != :closeup { @gaze = camera.glide(@gaze, @chosen_along, elapsed) }
  }
}

task follow_address {
  restart on router.url

  // Any other change of address was made here, to match the page.
  if router.arrival is not :loaded | :back_forward { return }
  if address.layout_code() is some(code) {
    if link.parse(code) is some(layout) {
      @scene = none
      @siding = []
      rebuild(layout)
      return
    }

    toasts.show("That link's railway couldn't be read.", kind: :error)
  }

  if @scene != address.scene() { show(address.scene()) }
}

pub fn open(next: Scene) {
  show(next)
  address.keep_scene(next)
  @is_paused = false
}

fn show(next: Scene) {
  @scene = next
  @siding = []
  set_up(scenes.open(next), scenes.star(next))
}

// Every change that the player makes to the layout ends with this. One that names no
// `control` is always a step back of its own.
fn keep_change(control: Str = "") {
  @scene = none
  address.keep_layout(@railway.layout, control)
}

// Stands the train back at its start, whole and still.
pub fn reset() { rebuild(@railway.layout) }

fn rebuild(take layout: Layout) { set_up(Railway(layout), @chosen) }

fn set_up(take next: Railway, star: Int) {
  choose(min(star, next.train.wagon_count()))
  @railway = next
  @gaze = @chosen_along
}

pub fn bend(post: Post, height: Height) {
  if @track.heights[post] == height { return }
  @railway.bend(post, height)
  keep_change(control: "post {post}")
}

// Loads the wagons from one number to another, which may be in either order.
pub fn load(from: Int, to: Int, cargo: Cargo) {
  for wagon in 1..=@railway.train.wagon_count() {
    if min(from, to) <= wagon <= max(from, to) { @railway.load(wagon, cargo) }
  }

  keep_change(control: "wagon {from}")
}

// The engine has none.
pub fn toggle_handbrake() {
  if @chosen == 0 { return }
  @railway.set_handbrake(@chosen, not @handbrakes.has(@chosen))
  keep_change()
}

pub fn release_handbrakes() {
  if @handbrakes.is_empty() { return }
  for wagon in @handbrakes.keys() { @railway.set_handbrake(wagon, false) }

  keep_change()
}

// The layout doesn't know of it, so neither does the address.
pub fn uncouple() {
  if @can_uncouple { @railway.uncouple(@chosen, hand: @hand) }
}

// Wagons come back from the siding first, and any new ones carry `cargo`.
pub fn set_length(wagons: Size, cargo: Cargo) {
  layout = @railway.layout
  var stock = List.filled_by(layout.loads.size, index => {
    Wagon { cargo: layout.loads[index], has_handbrake_set: layout.handbrakes.has(index + 1) }
  })

  stock.extend(@siding)
  while stock.size < wagons { stock.push(Wagon { cargo }) }

  @siding = stock[wagons..]
  set = List.filled_by(wagons, index => index + 1).filter(n => stock[n - 1].has_handbrake_set)
  rebuild(Layout { ..layout, loads: stock[..wagons].map(it => it.cargo), handbrakes: Set.of(set) })
  keep_change(control: "length")
}

pub fn set_play(play: Play) {
  rebuild(Layout { ..@railway.layout, play })
  keep_change(control: "free play")
}

pub fn choose(number: Int) {
  @chosen = number
  drop_everything()
}

fn drop_everything() {
  @grip = none
  @key_grip = none
}

pub fn grab(number: Int, touch: Touch) {
  if @grip is some(held) and held.touch.pointer != touch.pointer { return }
  choose(number)
  @grip = Grip(number, @poses, touch)
}

pub fn drag(touch: Touch) {
  var moved = @grip else return
  if not moved.follow(touch) { return }
  @grip = moved

  // A click that only chooses a wagon may wobble a little.
  if moved.strain(@poses).abs() > 0.01 { @is_paused = false }
}

pub fn let_go(pointer: Int) {
  if @grip?.touch.pointer == pointer { @grip = none }
}

pub fn grab_by_key(code: Str, effort: Int) {
  @key_grip = KeyGrip { code, hand: Hand { vehicle: @chosen, effort } }
  @is_paused = false
}

pub fn let_go_of_key(code: Str) {
  if @key_grip is some(held) and held.code == code { @key_grip = none }
}

// A button or a key that's released in another window may never be reported.
task let_go_on_leaving {
  loop {
    await Window.wait_for(["blur"])
    drop_everything()
    address.end_drags()
  }
}

pub fn toggle_pause() { @is_paused = not @is_paused }
pub fn toggle_slow() { @is_slow = not @is_slow }

pub fn nudge(direction: Direction) {
  @railway.nudge(@chosen, direction)
  @is_paused = false
}

pub fn snatch() {
  @railway.snatch(@chosen)
  @is_paused = false
}

pub fn set_throttle(throttle: Throttle) {
  @railway.throttle = throttle
  if throttle != :off { @is_paused = false }
}

pub fn set_lever(lever: Lever) { @railway.lever = lever }
