// Drawings of the rolling stock, in millimeters. Each stands on the origin and faces left.
import ./vehicle { Body, Cargo }

const wheel_radius = 7.0

pub view Bodywork(body: Body, number: Int? = none) {
  match body {
    :engine => <Engine/>
    :wagon(cargo) => {
      <Wagon cargo={cargo}/>
      if number is some(shown) {
        <rect class="plate" x="-8" y="-29" width="16" height="10" rx="2"/>
        <text y="-21.2">"{shown}"</text>
      }
    }
  }
  <rect class="iron" x="-36" y="-17" width="72" height="5.5" rx="1.5"/>
}

// The wheels of a vehicle that has rolled `along` millimeters.
pub view Wheels(along: F64) {
  live degrees = (along / wheel_radius).to_degrees().floor_mod(360.0).round()

  for x in [-21, 21] {
    <g class="wheel" transform="translate({x} {-wheel_radius}) rotate({@degrees})">
      <circle r={wheel_radius - 1.0}/>
      <path d="M -6 0 H 6 M -3 -5.2 L 3 5.2 M 3 -5.2 L -3 5.2"/>
    </g>
  }
}

view Engine() {
  <path class="iron" d="M -27 -38 l -3 -17 h 13 l -3 17 Z"/>
  <path class="brass" d="M -8 -38 v -4 a 5.5 5.5 0 0 1 11 0 v 4 Z M -31 -57 h 15 v 3 h -15 Z"/>
  <rect class="iron" x="-35" y="-39" width="20" height="21" rx="7"/>
  <path
    class="paint"
    fill-rule="evenodd"
    d="M -20 -39 H 10 V -53 H 34 V -17 H -20 Z M 15 -48 v 12 h 14 v -12 Z"
  />
  <path
    class="brass"
    d="M -20 -39 h 2 v 22 h -2 Z M 6 -39 h 2 v 22 h -2 Z M 16 -30 h 12 v 6 h -12 Z"
  />
  <rect class="iron" x="6" y="-56" width="30" height="4" rx="2"/>
}

view Wagon(cargo: Cargo) {
  match cargo {
    :empty => {
      <path class="paint" d="M -35 -17 v -17 h 4 v 9 h 62 v -9 h 4 v 17 Z"/>
      <path class="seam" d="M -35 -21 h 70"/>
    }
    :timber => {
      for y in [-26, -35, -44] {
        <rect class="paint log" x="-34" y={y} width="68" height="9" rx="4"/>
      }
      <path class="seam" d="M -16 -40 h 20 M 2 -31 h 15 M -31 -30 h 6 M 25 -22 h 6"/>
      <path class="iron" d="M -23 -47 h 3 v 31 h -3 Z M 20 -47 h 3 v 31 h -3 Z"/>
    }
    :oil => {
      <rect class="iron" x="-6" y="-48" width="12" height="8" rx="2"/>
      <rect class="paint" x="-35" y="-43" width="70" height="26" rx="12"/>
      <path class="shine" d="M -24 -38 h 48"/>
      <path class="seam" d="M -19 -43 v 26 M 19 -43 v 26"/>
    }
    :coal => {
      <path class="iron" d="M -32 -38 l 5 -6 6 1 6 -5 7 2 6 -4 8 3 6 -1 6 5 7 -1 7 6 Z"/>
      <path class="paint" d="M -36 -39 h 72 l -4 22 h -64 Z"/>
      <path
        class="seam"
        d="M -35 -35 h 70 M -22 -35 v 18 M 22 -35 v 18 M -12 -35 v 18 M 12 -35 v 18"
      />
    }
  }
}
