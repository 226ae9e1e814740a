// The whole line from end to end, with a mark over each coupling.
import ./band { Band }
import ./gaze
import ./holding
import ./mark { Mark, Wedge }
import ./picking { Draggable }
import ./plan { height, placement, x_of, y_of }
import ./posts { Posts }
import ./screen
import ./session
import ./track

pub view Overview() {
  <Draggable
    picture={:overview}
    id="overview"
    class="drawing"
    viewBox="0 0 {screen.width} {height}"
    role="group"
    aria-label="The whole line"
  >
    <Spotlight/>
    <Line/>
    <Posts/>
    <SmallTrain/>
    if holding.grip is some(held) and held.pointer.picture == :overview {
      (hook, hand) = (session.poses[held.vehicle], held.pointer.place)
      <Band
        from={(x_of(hook), y_of(hook) - 5.0)}
        to={(x_of(hand), y_of(hand))}
        strain={held.strain(session.poses)}
      />
    }
  </Draggable>
}

// This lights the part of the line that the close-up shows.
view Spotlight() {
  live width = gaze.camera.span() * plan.scale

  <rect
    class="spotlight"
    x={x_of(gaze.camera.focus) - @width / 2.0}
    width={@width}
    height={height}
  />
  <path
    class="chosen"
    transform={placement(session.poses[session.chosen])}
    d="M -4 -32 h 8 l -4 7 Z"
  />
}

view Line() {
  live points = session.rail.points.map(pose => "{x_of(pose)} {y_of(pose)}").join(" ")
  live left_end = session.rail.at_post(0)
  live right_end = session.rail.at_post(track.post_count - 1)

  <path
    class="ground"
    d="M 0 {height} V {y_of(@left_end)} L {@points} H {screen.width} V {height} Z"
  />
  <path class="rail" d="M {@points}"/>
  for side, pose in [@left_end, @right_end] key side {
    <rect
      class="buffer-stop"
      x="-3"
      y="-10"
      width="6"
      height="11"
      rx="1"
      transform={placement(pose)}
    />
  }
}

view SmallTrain() {
  live length = 80.0 * plan.scale
  live squeeze = min(1.0, @length / 8.0)

  for number, pose in session.poses key number {
    <g
      class="vehicle"
      data-vehicle={number}
      data-body={session.bodies[number].kind()}
      transform={placement(pose)}
    >
      <rect
        x={-@length / 2.0}
        y={-plan.wagon_top}
        width={@length}
        height={plan.wagon_height}
        rx="1"
      />
      if number == 0 {
        <path d="M {@length / 2.0} -7 v -5 H 0.5 v 5 M {-@length / 2.0} -7 v -4 h 2 v 4"/>
      }
      if session.brakes[number] != :off {
        <g transform="translate(0 5.5) scale({@squeeze} 1)"><Wedge/></g>
      }
    </g>
  }
  for index, coupling in session.couplings key index {
    <g
      data-coupling={index + 1}
      transform="{placement(session.coupling_poses[index])} translate(0 -17) scale({@squeeze} 1)"
    >
      <Mark state={coupling.state()}/>
    </g>
  }
}
