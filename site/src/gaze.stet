// Where the close-up is looking. It follows the chosen vehicle.
import ./camera { Camera }
import ./holding
import ./rail { millimeters }
import ./screen
import ./session

// These are in millimeters along the track.
live chosen_along = millimeters(session.railway.train.vehicles[session.chosen].position)
var along = @chosen_along

pub live camera = Camera(session.rail, @along, screen.width)

pub fn glide_to_chosen(milliseconds: F64) {
  // The close-up keeps still under a hand, or the pointer's place would run away with the wagon.
  if holding.grip?.pointer.picture == :closeup { return }
  @along = camera.glide(@along, @chosen_along, milliseconds)
}

pub fn jump_to_chosen() { @along = @chosen_along }
