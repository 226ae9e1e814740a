// A few wagons, near enough to see each coupling's pin slide in its link.
import ./band { Band }
import ./camera { placement }
import ./coupling { Coupling, State }
import ./gaze
import ./holding
import ./mark { Wedge }
import ./picking { Draggable, body_height }
import ./rail { Pose, millimeters }
import ./recorder { Bang }
import ./scenery { Scenery }
import ./screen
import ./session
import ./stock { Bodywork, Wheels }
import ./train
import ./vehicle { Brake }

// These are in millimeters.
const coupling_height = 14.5
const pin_radius = 2.6

live vehicles = session.railway.train.vehicles

live in_sight = List
  .filled_by(@vehicles.size, number => number)
  .filter(number => gaze.camera.shows(millimeters(@vehicles[number].position)))

pub view CloseUp() {
  <Draggable
    picture={:closeup}
    id="closeup"
    class="drawing"
    viewBox="0 0 {screen.width} {camera.height}"
    role="img"
    aria-label="A close-up of the train"
  >
    <g transform={gaze.camera.transform()}>
      <Scenery rail={session.rail}/>
      for index, joint in session.couplings key index {
        if @in_sight.has(index) or @in_sight.has(index + 1) {
          <g class="coupling" data-coupling={index + 1} data-state={joint.state().name}>
            <Coupler joint={joint} ahead={session.poses[index]} behind={session.poses[index + 1]}/>
          </g>
        }
      }
      for number in @in_sight {
        body = @vehicles[number].body
        <g
          class="vehicle"
          data-vehicle={number}
          data-body={body.kind()}
          transform={placement(session.poses[number])}
        >
          <Bodywork body={body} number={number}/>
          <Wheels along={millimeters(@vehicles[number].position)}/>
          if session.brakes[number] != :off { <BrakeSign brake={session.brakes[number]}/> }
          if number == session.chosen { <path class="chosen" d="M -6 -70 h 12 l -6 9 Z"/> }
        </g>
      }
      for bang in session.railway.recorder.bangs key (bang.coupling, bang.time) {
        if @in_sight.has(bang.coupling) {
          <g transform={placement(session.coupling_poses[bang.coupling - 1])}>
            <Burst bang={bang} age={session.railway.recorder.age(bang)}/>
          </g>
        }
      }
      if holding.grip is some(held) and held.pointer.picture == :closeup {
        (hook, hand) = (session.poses[held.vehicle].raised(body_height), held.pointer.place)
        <Band
          from={(hook.x, -hook.height)}
          to={(hand.x, -hand.height)}
          strain={held.strain(session.poses)}
        />
      }
    </g>
  </Draggable>
}

// The link belongs to the vehicle ahead, and the pin to the one behind.
view Coupler(joint: Coupling, ahead: Pose, behind: Pose) {
  live leeway = millimeters(coupling.leeway(joint.play))
  live slide = millimeters(joint.extension).clamp(-@leeway, @leeway)
  live half_pitch = millimeters(train.pitch) / 2.0

  if joint.is_parted() {
    <g transform="{placement(ahead)} translate({@half_pitch} 0)">
      <Link x={0.0} leeway={@leeway}/>
      <Tag state={:parted}/>
    </g>
    <g transform="{placement(behind)} translate({-@half_pitch} 0)">
      <Pin x={0.0}/>
    </g>
  } else {
    <g transform={placement(ahead.toward(behind, 0.5))}>
      <Link x={-@slide / 2.0} leeway={@leeway}/>
      <Pin x={@slide / 2.0}/>
      <Tag state={joint.state()}/>
    </g>
  }
}

view Link(x: F64, leeway: F64) {
  live radius = pin_radius + 1.0
  live reach = leeway + @radius

  <g class="loop" transform="translate({x.round_to(2)} {-coupling_height})">
    <path d="M {-@reach} 0 H -28"/>
    <rect x={-@reach} y={-@radius} width={2.0 * @reach} height={2.0 * @radius} rx={@radius}/>
  </g>
}

view Pin(x: F64) {
  <g class="pin" transform="translate({x.round_to(2)} {-coupling_height})">
    <path d="M 0 0 H 28"/>
    <circle r={pin_radius}/>
  </g>
}

view Tag(state: State) {
  <g class="tag">
    <rect x="-28" y="18" width="56" height="15" rx="7.5"/>
    <text y="28.7">{state.name}</text>
  </g>
}

table brake_word(brake: Brake) -> Str {
  :air  => "air brake"
  :hand => "handbrake"
  else  => "brake"
}

// The wheels are chocked, and a sign under them says which brake is on.
view BrakeSign(brake: Brake) {
  <g class="brake" data-brake={brake.name}>
    for x in [-31, -11, 11, 31] { <g transform="translate({x} -3.5)"><Wedge/></g> }
    <rect x="-26" y="3" width="52" height="12"/>
    <text y="12">{brake_word(brake)}</text>
  </g>
}

view Burst(bang: Bang, age: F64) {
  <path
    class="burst"
    data-state={bang.state.name}
    opacity={1.0 - age * age}
    transform="translate(0 {-46.0 - 14.0 * age}) scale({(0.4 + bang.loudness()) * (0.7 + 0.5 * age)})"
    d="M 0 -15 L 3 -6 L 11 -11 L 7 -2 L 15 2 L 6 4 L 8 13 L 0 7 L -7 13 L -6 4 L -15 1 L -7 -3 L -11 -11 L -3 -6 Z"
  />
}
