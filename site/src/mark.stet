// Each state has a shape as well as a color, for people who can't tell the colors apart.
import ./coupling { State }

table outline(state: State) -> Str {
  :stretched => "M -4.5 0 L 0 -3 L 4.5 0 L 0 3 Z"
  :slack     => "M -2.5 0 a 2.5 2.5 0 1 0 5 0 a 2.5 2.5 0 1 0 -5 0"
  :bunched   => "M -1.75 -4.5 h 3.5 v 9 h -3.5 Z"
  :parted    => "M -4 -4 L 4 4 M -4 4 L 4 -4"
}

pub view Mark(state: State) {
  <path class="mark" data-state={state.name} d={outline(state)}/>
}

// A mark to put in a line of text.
pub view MarkIcon(state: State) {
  <svg viewBox="-6 -6 12 12" width="15" aria-hidden="true"><Mark state={state}/></svg>
}

// A vehicle whose brake is on has a wedge under it, which no coupling's mark is like.
pub view Wedge() {
  <path class="wedge" d="M 0 -3.5 L 4 3.5 H -4 Z"/>
}

pub view WedgeIcon() {
  <svg viewBox="-6 -6 12 12" width="15" aria-hidden="true"><Wedge/></svg>
}
