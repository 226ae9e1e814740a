// The railway that's on the page, and the vehicle that's chosen. Only this file can change them.
import ./holding
import ./playback
import ./rail { Rail }
import ./railway { Direction, Lever, Railway, Throttle }
import ./scenes
import ./track { Height, Post }
import ./vehicle { Cargo }

pub var railway = scenes.open(:hills)

// The vehicle that the close-up follows, and that the buttons act on.
pub var chosen = scenes.star(:hills)
pub live chosen_name = if @chosen == 0 { "Engine" } else { "Wagon {@chosen}" }

pub live track = @railway.layout.track
pub live rail = Rail(@track)
pub live poses = @rail.poses(@railway.train)
pub live bodies = @railway.train.vehicles.map(vehicle => vehicle.body)

pub live coupling_poses =
  List.filled_by(@couplings.size, index => @rail.at_coupling(@railway.train, index + 1))

pub live couplings = @railway.train.couplings()
pub live brakes = @railway.brakes()
pub live handbrakes = @railway.layout.handbrakes
pub live can_uncouple = @railway.train.can_uncouple(@chosen)

pub fn run(milliseconds: Int) { @railway.run(milliseconds, hand: holding.hand) }

pub fn choose(number: Int) {
  @chosen = number
  holding.let_go_of_train()
}

pub fn nudge(direction: Direction) {
  @railway.nudge(@chosen, direction)
  playback.resume()
}

pub fn snatch() {
  @railway.snatch(@chosen)
  playback.resume()
}

pub fn set_throttle(throttle: Throttle) {
  @railway.throttle = throttle
  if throttle != :off { playback.resume() }
}

pub fn set_lever(lever: Lever) { @railway.lever = lever }

// The layout doesn't know of it, so neither does the address.
pub fn uncouple() {
  if @can_uncouple { @railway.uncouple(@chosen, hand: holding.hand) }
}

// The rest change the layout. The controls reach them through layouts.stet, which keeps each change
// in the address.

pub fn bend(post: Post, height: Height) { @railway.bend(post, height) }
pub fn load(wagon: Int, cargo: Cargo) { @railway.load(wagon, cargo) }
pub fn set_handbrake(wagon: Int, is_set: Bool) { @railway.set_handbrake(wagon, is_set) }

// If the new train is too short to have that vehicle, its last wagon is chosen.
pub fn replace_railway(take next: Railway, choice: Int) {
  choose(min(choice, next.train.wagon_count()))
  @railway = next
}
