// The page is run beside a second railway that's never drawn, and has to show just what that does.
import test_tabs { BrowserTab, css, wait }
import ./coupling { Coupling, State }
import ./helpers { numbers, open_page, outline_in_key, span, time_on, wedged }
import ./rail { Pose }
import ./recorder { Sheet }
import ./scenes { Scene }

with test_tabs

fn expect_whole_line(tab: BrowserTab, twin: Railway) {
  for number, pose in Rail(twin.layout.track).poses(twin.train) {
    [x, y, degrees] = numbers(tab, "#overview [data-vehicle='{number}']", "transform")
      else panic("vehicle {number} isn't placed")
    expect x.is_near(22.0 + 0.1156 * pose.x, 0.011) and y.is_near(130.0 - 0.1 * pose.height, 0.011)
    expect (-degrees).to_radians().tan().is_near(pose.slope.tan() * 0.1 / 0.1156, 0.002)
  }

  expect wedged(tab) == span(0, twin.train.wagon_count()).filter(n => twin.brakes()[n] != :off)

  outlines = State.all.map(state => outline_in_key(tab, state.name))
  expect tab.count(css("#overview .mark")) == twin.train.wagon_count()
  for index, joint in twin.train.couplings() {
    mark = css("#overview [data-coupling='{index + 1}'] .mark")
    expect tab.attribute(mark, "d") == outlines[Int(joint.state())]
    expect tab.attribute(mark, "data-state") == joint.state().name
  }
}

// It has to show the vehicles that are near `star`. Returns the states that it saw.
fn expect_close_up(tab: BrowserTab, twin: Railway, star: Int) -> List<State> {
  stands = Rail(twin.layout.track).poses(twin.train)
  var seen = List<State>()
  for number, pose in stands {
    drawn = "#closeup [data-vehicle='{number}']"
    if tab.count(css(drawn)) == 0 {
      expect pose.distance_to(stands[star]) > 450.0
      continue
    }

    expect is_drawn_at(tab, drawn, pose)
    brake = twin.brakes()[number]
    expect tab.count(css("{drawn} .brake")) == if brake == :off { 0 } else { 1 }
    if brake != :off {
      expect tab.attribute(css("{drawn} .brake"), "data-brake") == brake.name
    }

    // Both of a drawn vehicle's couplings are drawn too.
    for joined in max(number, 1)..=min(number + 1, stands.size - 1) {
      expect_coupler(tab, joined, twin.train.coupling(joined), stands[joined - 1], stands[joined])
      seen.push(twin.train.coupling(joined).state())
    }
  }

  bangs =
    twin.recorder.bangs.filter(it => tab.count(css("#closeup [data-vehicle='{it.coupling}']")) == 1)
  expect tab.count(css("#closeup .burst")) == bangs.size
  for index, bang in bangs {
    burst = "#closeup g:nth-child({index + 1} of :has(> .burst))"
    between = (stands[bang.coupling - 1].x, stands[bang.coupling].x)
    expect between.0 < numbers(tab, burst, "transform")[0] < between.1
  }

  seen
}

fn is_drawn_at(tab: BrowserTab, selector: Str, pose: Pose) -> Bool {
  [x, y, degrees, ..] = numbers(tab, selector, "transform") else return false
  x.is_near(pose.x, 0.01)
    and y.is_near(-pose.height, 0.01)
    and degrees.is_near(-pose.slope.to_degrees(), 0.01)
}

fn expect_coupler(tab: BrowserTab, number: Int, joint: Coupling, ahead: Pose, behind: Pose) {
  near = "#closeup [data-coupling='{number}']"
  expect tab.texts(css("{near} .tag")) == [joint.state().name]
  expect tab.attribute(css(near), "data-state") == joint.state().name

  // The link is longer than it's wide by the free play.
  link = "{near} .loop rect"
  play = F64(joint.play)
  expect (numbers(tab, link, "width")[0] - numbers(tab, link, "height")[0]).is_near(play, 1e-6)
  if joint.is_parted() {
    expect is_drawn_at(tab, "{near} > :first-child", ahead)
      and is_drawn_at(tab, "{near} > :last-child", behind)
    return
  }

  expect is_drawn_at(tab, "{near} > g", ahead.toward(behind, 0.5))
  slide = numbers(tab, "{near} .pin", "transform")[0] - numbers(tab, "{near} .loop", "transform")[0]
  expect slide.is_near((F64(joint.extension) / 1e6).clamp(-play / 2.0, play / 2.0), 0.011)
}

fn expect_chart(tab: BrowserTab, twin: Railway) {
  expect tab.texts(css(".tally b"))
    == State.all.map(state => "{twin.train.couplings().count(it => it.state() == state)}")

  for index, sheet in twin.recorder.full_sheets {
    expect_sheet(tab, index, sheet, twin.recorder.time)
  }

  expect_sheet(tab, twin.recorder.full_sheets.size, twin.recorder.open_sheet, twin.recorder.time)
}

fn expect_sheet(tab: BrowserTab, index: Int, sheet: Sheet, now: Int) {
  drawn = ".paper g:nth-child({index + 1})"
  expect numbers(tab, drawn, "transform") == [F64(sheet.start - now), 0.0]
  if sheet.brakings.is_empty() {
    expect tab.count(css("{drawn} .braking")) == 0
  } else {
    expect numbers(tab, "{drawn} .braking:last-child", "d") == sheet.brakings.flat_map(it => [
      F64(it.from - sheet.start),
      F64(it.wagon),
      F64(it.to - sheet.start),
    ])
  }

  inks = Set.of(sheet.strokes.map(stroke => stroke.ink))
  expect tab.count(css("{drawn} .ink")) == inks.size
  for ink in inks {
    strokes = sheet.strokes.filter(stroke => stroke.ink == ink)
    expect numbers(tab, "{drawn} [data-state={ink.state.name}][data-shade='{ink.shade}']", "d")
      == strokes.flat_map(it => [
        F64(it.from - sheet.start),
        F64(it.coupling),
        F64(it.to - sheet.start),
      ])
  }
}

test "both pictures and the chart show what the train is doing, in all four states" {
  set_time_limit(120s)
  tab = open_page()
  var seen = Set<State>()
  for scene in [Scene.hills, Scene.starting, Scene.snatch, Scene.braking] {
    tab.click(scene.title)
    var twin = scenes.open(scene)
    for gap in [100ms, 200ms, 900ms] {
      wait(gap)
      twin.run(time_on(tab) - twin.recorder.time)
      expect_whole_line(tab, twin)
      expect_chart(tab, twin)
      for state in expect_close_up(tab, twin, scenes.star(scene)) { seen.add(state) }
    }

    expect twin.recorder.time > 1000
  }

  expect seen.size == 4
}
