// The knobs under the whole line, which raise and lower the track.
import page
import ./history
import ./layouts
import ./plan { height, x_of, y_of }
import ./rail { Pose }
import ./screen
import ./session
import ./track { Post }

// A knob hangs this far below the rail, clear of the wagons.
const drop = 21.0

const key_step = 50
const fine_key_step = 10

pub view Posts() {
  for post in 0..track.post_count { <Knob post={post}/> }
}

// `offset` is how many millimeters above the pointer the track was when the knob was picked up.
data Hold { pointer: Int, offset: F64 }

view Knob(post: Post) {
  var hold: Hold? = none
  live level = session.track.heights[post]
  live pose = session.rail.at_post(post)

  fn pick_up(event: PointerEvent) {
    // A browser gives a knob the fingers that land near it too, even one that's on a wagon.
    if event.touch and is_nearer_a_wagon(event, @pose) { return }

    // A wagon overhead mustn't be picked up too.
    event.stop_propagation()
    if event.button != 0 { return }
    history.join_drag(event)
    @hold = Hold { pointer: event.id, offset: F64(@level) - pointer_height(event) }
  }

  fn follow(event: PointerEvent) {
    if @hold is some(held) and held.pointer == event.id {
      layouts.bend(
        post,
        (pointer_height(event) + held.offset).round().to_int_clamped(0, track.max_height),
      )
    }
  }

  fn raise(by: Int) { layouts.bend(post, (@level + by).clamp(0, track.max_height)) }

  <g class="post" transform="translate({x_of(@pose)} {y_of(@pose) + drop})">
    <path class="pole" d="M 0 {1.0 - drop} V {height}"/>
    <g
      class="knob"
      role="slider"
      tabindex="0"
      aria-label="Height of post {post + 1}"
      aria-orientation="vertical"
      aria-valuemin="0"
      aria-valuemax={track.max_height}
      aria-valuenow={@level}
      aria-valuetext="{@level} mm"
      on.pointerdown={pick_up(event)}
      on.pointermove={follow(event)}
      on.pointerup={@hold = none}
      on.pointercancel={@hold = none}
      on.blur={@hold = none}
      on.keydown.up.prevent={raise(key_step)}
      on.keydown.down.prevent={raise(-key_step)}
      on.keydown.right.prevent={raise(fine_key_step)}
      on.keydown.left.prevent={raise(-fine_key_step)}
    >
      <circle class="reach" r="15" cy="2"/>
      <circle class="face" r="9"/>
      <path d="M -3.5 -1.5 h 7 l -3.5 -4.5 Z M -3.5 1.5 h 7 l -3.5 4.5 Z"/>
    </g>
  </g>
}

// Where a pointer is in the picture. An event's own `x` and `y` are measured from the knob, which
// moves.
fn point(event: PointerEvent) -> (F64, F64) {
  frame = page.rect("#overview") else panic("the knobs are drawn in the overview")
  zoom = screen.width / frame.width
  ((event.client_x - frame.x) * zoom, (event.client_y - frame.y) * zoom)
}

// How high a pointer is, in the track's millimeters.
fn pointer_height(event: PointerEvent) -> F64 { plan.place_at(0.0, point(event).1).height }

// Whether a pointer is nearer to some wagon than to the knob that hangs from `pose`.
fn is_nearer_a_wagon(event: PointerEvent, pose: Pose) -> Bool {
  (x, y) = point(event)
  to_knob = (x_of(pose) - x).hypot(y_of(pose) + drop - y)
  session.poses.any(wagon => plan.distance_to_wagon(wagon, x, y) < to_knob)
}
