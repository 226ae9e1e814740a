// The recorder's paper. Time runs from left to right, and each coupling has a row.
import ./coupling { State }
import ./mark { MarkIcon }
import ./recorder { Ink, Sheet }
import ./screen
import ./session

const height = 198.0
const plot_left = 54.0
const plot_top = 6.0
const plot_height = 172.0

// A small picture of the train is to the right of the plot.
const right_margin = 22.0

live width = if screen.has_two_columns { (screen.width * 0.67).round() } else { screen.width }
live plot_width = @width - plot_left - right_margin
live per_millisecond = @plot_width / F64(recorder.history)
live row_count = session.railway.train.wagon_count()
live row_height = plot_height / F64(@row_count)

pub view Chart() {
  <section class="panel" aria-labelledby="chart-title">
    <header>
      <h2 id="chart-title">"Jolts along the train"</h2>
      <div class="key">
        <Tally/>
        <span id="braking-key"><i class="swatch"></i>" wagon braked"</span>
      </div>
    </header>
    <svg
      id="chart"
      class="drawing"
      viewBox="0 0 {@width} {height}"
      role="img"
      aria-label="The force in each coupling, and when each wagon was braked, over the last eight seconds"
    >
      <g transform="translate({plot_left} {plot_top})">
        <Axes/>
        <Paper/>
        <TrainOnEnd/>
      </g>
    </svg>
    <Scale/>
  </section>
}

// The chart's key, which also counts the couplings that are in each state.
view Tally() {
  <ul class="tally" aria-label="Couplings">
    for state in State.all {
      <li>
        <MarkIcon state={state}/>
        <b>"{session.couplings.count(it => it.state() == state)}"</b>
        " {state.name}"
      </li>
    }
  </ul>
}

view Scale() {
  live hardest = session.railway.recorder.hardest_pull

  <footer>
    <span>"A slanting streak is a jolt on its way. Darker ink is a greater force."</span>
    <div class="records">
      <span id="hardest">
        "Hardest pull: "
        <b>
          if session.railway.recorder.has_seen_tear { "too hard" } else { "{newtons(@hardest)}" }
        </b>
        " (parts above {newtons(coupling.strength)})"
      </span>
      <span id="hardest-push">
        "Hardest push: "<b>"{newtons(session.railway.recorder.hardest_push)}"</b>
      </span>
    </div>
  </footer>
}

fn newtons(force: Int) -> Text { "{(F64(force) / F64(coupling.newton)).to_fixed(1)} N" }

view Axes() {
  for seconds in 0..=recorder.history / 1000 by 2 {
    x = @plot_width - F64(seconds * 1000) * @per_millisecond
    <path class="rule" d="M {x} 0 V {plot_height}"/>
    <text class="time" x={x} y={plot_height + 14.0}>
      if seconds == 0 { "now" } else { "{seconds} s ago" }
    </text>
  }
  for row in 10..@row_count - 4 by 10 {
    y = (F64(row) - 0.5) * @row_height
    <path class="rule" d="M 0 {y} H {@plot_width}"/>
    <text class="place" x="-7" y={y + 4.0}>"{row}"</text>
  }
  <rect class="rule" width={@plot_width} height={plot_height}/>
  <text class="place" x="-7" y="9">"engine"</text>
  <text class="place" x="-7" y={plot_height}>"tail"</text>
}

view Paper() {
  live full_sheets = session.railway.recorder.full_sheets
  live now = session.railway.recorder.time
  live open_sheet = session.railway.recorder.open_sheet

  // Inside this, x is in milliseconds from now, and y is a coupling's number.
  <svg
    class="paper"
    width={@plot_width}
    height={plot_height}
    viewBox="{-recorder.history} 0.5 {recorder.history} {@row_count}"
    preserveAspectRatio="none"
  >
    for sheet in @full_sheets key sheet.start {
      <g transform="translate({sheet.start - @now} 0)"><Strokes sheet={sheet}/></g>
    }
    <g transform="translate({@open_sheet.start - @now} 0)"><Strokes sheet={@open_sheet}/></g>
  </svg>
}

view Strokes(sheet: Sheet) {
  for ink, path in paths(sheet) key ink {
    <path class="ink" data-state={ink.state.name} data-shade={ink.shade} d={path}/>
  }

  // A brake's line is thin, and lies over the ink, so that neither hides the other.
  if not sheet.brakings.is_empty() {
    <path
      class="braking"
      d={sheet.brakings.map(it => line(sheet, it.wagon, it.from, it.to)).join("")}
    />
  }
}

// All the strokes of one ink make one path, so the chart has few elements however busy it gets.
fn paths(sheet: Sheet) -> Map<Ink, Text> {
  var by_ink = Map<Ink, Text>()
  for stroke in sheet.strokes {
    by_ink.get_or_insert(stroke.ink, "").add(line(sheet, stroke.coupling, stroke.from, stroke.to))
  }

  by_ink
}

fn line(sheet: Sheet, row: Int, from: Int, to: Int) -> Text {
  "M {from - sheet.start} {row} H {to - sheet.start} "
}

// The train stands on end beside its rows, so that a change of load can be matched to an echo.
view TrainOnEnd() {
  <g transform="translate({@plot_width + 4.0} 0)">
    for index, body in session.bodies[1..] key index {
      <rect
        class="load"
        data-body={body.kind()}
        y={F64(index) * @row_height}
        width="6"
        height={@row_height - 0.7}
      />
    }
    <path
      class="chosen"
      d="M 8 {max(0.0, F64(session.chosen) - 0.5) * @row_height} l 7 -4.5 v 9 Z"
    />
  </g>
}
