// Picking a vehicle up with a pointer, in either picture.
import ./gaze
import ./grip { Picture, Pointer }
import ./holding
import ./plan
import ./rail
import ./screen
import ./session

// In the close-up, a vehicle is held this many millimeters above the rail.
pub const body_height = 33.0

// How near to a vehicle a press has to be. The first is in millimeters, and the second is in the
// units of its picture.
const closeup_reach = 55.0
const overview_reach = 24.0

// A drawing in which the vehicles can be dragged.
pub view Draggable(picture: Picture, children: view(), ...svg) {
  <svg
    ...
    on.pointerdown={press(picture, event)}
    on.pointermove={holding.drag(pointer_in(picture, event))}
    on.pointerup={holding.release_pointer(event.id)}
    on.pointercancel={holding.release_pointer(event.id)}
  >
    children()
  </svg>
}

fn press(picture: Picture, event: PointerEvent) {
  if event.button != 0 { return }
  number = vehicle_under(picture, event) else return
  holding.grab(number, pointer_in(picture, event))
}

fn pointer_in(picture: Picture, event: PointerEvent) -> Pointer {
  (x, y) = screen.point(event)
  (span, place) = match picture {
    :closeup => (gaze.camera.span(), gaze.camera.place_at(x, y))
    :overview => (screen.width / plan.scale, plan.place_at(x, y))
  }

  Pointer { id: event.id, picture, span, place }
}

// A press takes the vehicle that's nearest from left to right, if that's within reach.
fn vehicle_under(picture: Picture, event: PointerEvent) -> Int? {
  place = pointer_in(picture, event).place
  match picture {
    :closeup => {
      middles = session.poses.map(pose => pose.raised(body_height))
      number = rail.nearest(middles, place.x)
      if middles[number].distance_to(place) < closeup_reach { number } else { none }
    }
    :overview => {
      number = rail.nearest(session.poses, place.x)
      (pose, (x, y)) = (session.poses[number], screen.point(event))
      if (x - plan.x_of(pose)).hypot(y - plan.y_of(pose)) < overview_reach { number } else { none }
    }
  }
}
