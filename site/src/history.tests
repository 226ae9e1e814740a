import test_tabs { BrowserTab, css, wait }
import ./helpers {
  framed, loads_in_address, open_coal_train, open_heavy_tail_at_rest, open_page, open_touch_screen,
  post_height, span, tile,
}

with test_tabs

test "the player's own railway is still there after a reload, or a look at a scene" {
  tab = open_heavy_tail_at_rest()
  tab.type("Wagons", "2")
  tab.press_in("Height of post 2", "up")
  if each(true, false) {
    tab.reload()
  } else {
    tab.click("Run-in")
    tab.back()
  }

  expect tab.texts(css(".sliders b")) == ["2", "10 mm"]
  expect post_height(tab, 2) == 350
}

// All that the page shows of the track, the loads, the handbrakes, the free play and the scene.
fn on_show(tab: BrowserTab) -> List<Text> {
  heights = span(1, 11).map(post => "{post_height(tab, post)}")
  loads = List.filled_by(tab.count(css(".tiles button")), n => tab.name_of(tile(n + 1)))
  heights + loads + tab.texts(css(".sliders b, .scenes [aria-pressed=true]"))
}

type Action = bend | load | load_all | length | play | handbrake | scene

fn make(tab: BrowserTab, step: Action) {
  match step {
    :bend => tab.press_in("Height of post 3", "down")
    :load => tab.click(tile(2))
    :load_all => tab.click("Load all")
    :length => tab.type("Wagons", "7")
    :play => tab.type("Free play", "3")
    :handbrake => tab.click("Handbrake")
    :scene => tab.click("Run-in")
  }
}

test "every kind of change outlasts a reload, and Back and Forward undo and redo it" {
  set_time_limit(120s)
  tab = open_page(address: each("/", "/?railway=0.0.200.0.0.0.0.0.0.0.0-tet-10-5000-even"))
  before = on_show(tab)
  make(tab, each(Action.all))
  after = on_show(tab)
  expect after != before

  tab.back()
  expect on_show(tab) == before
  tab.forward()
  expect on_show(tab) == after
  tab.reload()
  expect on_show(tab) == after
}

test "a run of key presses on one knob is one step of Back" {
  tab = open_coal_train(wagons: 10)
  level = tab.address()
  for knob in [2, 2, 2, 4, 4] { tab.press_in("Height of post {knob}", "up") }

  expect post_height(tab, 2) == 150 and post_height(tab, 4) == 100
  tab.back()
  expect post_height(tab, 2) == 150 and post_height(tab, 4) == 0
  tab.back()
  expect post_height(tab, 2) == 0 and tab.address() == level
}

test "a run of key presses on one slider is one step of Back" {
  tab = open_coal_train(wagons: 10)
  for slider in ["Wagons", "Wagons", "Free play", "Free play"] { tab.press_in(slider, "left") }

  expect tab.texts(css(".sliders b")) == ["8", "12 mm"]
  tab.back()
  expect tab.texts(css(".sliders b")) == ["8", "14 mm"]
  tab.back()
  expect tab.texts(css(".sliders b")) == ["10", "14 mm"]
}

test "a sweep over the tiles is one step of Back, and a click after it is another" {
  tab = open_coal_train(wagons: 10)
  tab.click("Oil 160 g")
  tab.hover(tile(2))
  tab.pointer_down()
  for number in 3..=5 { tab.point_at(tile(number), 5.0, 5.0) }

  tab.pointer_up()
  tab.click(tile(8))
  expect loads_in_address(tab) == "cooooccocc"
  tab.back()
  expect loads_in_address(tab) == "cooooccccc"
  tab.back()
  expect loads_in_address(tab) == "cccccccccc"
}

test "opening the scene that's already open is no step of Back" {
  tab = open_page(address: "/?scene=echo")
  for _ in 0..3 { tab.click("Run-in") }

  tab.back()
  expect tab.address() == "/?scene=echo"
  expect tab.texts(css(".scenes [aria-pressed=true]")) == ["Heavy tail"]
}

test "each press of the handbrake's key is a step of its own" {
  tab = open_coal_train(wagons: 4)
  for key in ["h", "e", "h", "h"] { tab.press(key) }

  expect framed(tab) == ["3"]
  tab.back()
  expect framed(tab) == ["3", "4"]
  tab.back()
  expect framed(tab) == ["3"]
  tab.back()
  expect framed(tab) == []
}

test "one Back undoes a whole drag, and brings back the posts that it moved" {
  tab = open_heavy_tail_at_rest()
  tab.press_in("Height of post 5", "down")
  before = on_show(tab)
  tab.point_at(css("#overview"), 600.0, 118.0)
  tab.pointer_down()
  for y in [90.0, 50.0, 118.0] { tab.point_at(css("#overview"), 600.0, y) }

  tab.pointer_up()
  expect on_show(tab) != before
  tab.back()
  expect on_show(tab) == before
}

// Where a knob is across the whole line, on a screen 820 px wide. At 300 mm they're all 121
// down, and a unit is a little under a pixel.
fn knob_x(knob: Int) -> F64 { 22.0 + 77.6 * F64(knob - 1) }

test "two fingers that slide two knobs by turns don't flood Back" {
  set_time_limit(120s)
  tab = open_touch_screen(
    address: "/?railway=0.0.0.0.0.0.0.0.0.0.0-cccccccccc-14-7500-even",
    width: 820,
  )
  tab.click("Handbrake")
  own = on_show(tab)
  tab.click("Heavy tail")
  opened = on_show(tab)

  for knob in [3, 9] {
    tab.finger_down(css("#overview"), knob_x(knob), 121.0, finger: knob)
  }

  for move in 1..=20 {
    for knob in [3, 9] {
      tab.finger_move(css("#overview"), knob_x(knob), 121.0 - 2.0 * F64(move), finger: knob)
    }

    wait(100ms)
  }

  for knob in [3, 9] { tab.finger_up(finger: knob) }
  expect [3, 9].all(knob => 690 <= post_height(tab, knob) <= 710)

  tab.back()
  if on_show(tab) != opened { tab.back() }
  expect on_show(tab) == opened
  tab.back()
  expect on_show(tab) == own and tab.is_visible("Wagon 3: coal, handbrake set")
}

fn open_tablet() -> BrowserTab {
  tab = open_touch_screen(
    address: "/?railway=300.300.300.300.300.300.300.300.300.300.300-toet-10-5000-even",
    width: 820,
  )
  tab.resize(820, 1400)
  wait(200ms)
  tab
}

// Where a finger can land.
type Spot = knob(Int) | slider(Text) | wagon | heading

// The target and the point in it, after so many moves.
fn point_of(spot: Spot, moves: Int) -> (Text, F64, F64) {
  way = 8.0 * F64(moves)
  match spot {
    :knob(number) => (css("#overview"), knob_x(number), 121.0 - way)
    :slider(label) => (label, 60.0 + 5.0 * way, 17.0)
    :wagon => (css("#closeup"), 410.0 + way, 90.0)
    :heading => (css("h1"), 20.0 + way, 10.0)
  }
}

fn land(tab: BrowserTab, finger: Int, spot: Spot) {
  (target, x, y) = point_of(spot, 0)
  tab.finger_down(target, x, y, finger: finger)
}

fn slide(tab: BrowserTab, finger: Int, spot: Spot, moves: Int) {
  (target, x, y) = point_of(spot, moves)
  tab.finger_move(target, x, y, finger: finger)
}

test "a drag is one step of Back, whatever another finger does meanwhile" {
  set_time_limit(120s)
  dragged = each(Spot.knob(3), Spot.slider("Free play"))
  other = each(Spot.knob(9), Spot.slider("Wagons"), Spot.wagon, Spot.heading)
  tab = open_tablet()
  before = on_show(tab)

  // The other finger comes and goes twice, and the first moves between each thing that it does.
  land(tab, 1, dragged)
  for turn in 0..2 {
    slide(tab, 1, dragged, 2 * turn + 1)
    land(tab, 2, other)
    slide(tab, 1, dragged, 2 * turn + 2)
    slide(tab, 2, other, 1)
    slide(tab, 2, other, 0)
    tab.finger_up(finger: 2)
  }

  slide(tab, 1, dragged, 5)
  if dragged is :knob(number) { expect 690 <= post_height(tab, number) <= 710 }
  tab.finger_up()
  after = on_show(tab)
  expect after != before

  tab.back()
  expect on_show(tab) == before
  tab.forward()
  expect on_show(tab) == after
}

test "the next drag is a step of its own, however the last one ended" {
  set_time_limit(120s)
  tab = open_tablet()
  land(tab, 1, :knob(3))
  slide(tab, 1, :knob(3), 2)
  if each(false, true) { tab.cancel_touch() } else { tab.finger_up() }

  between = on_show(tab)
  land(tab, 1, :knob(9))
  slide(tab, 1, :knob(9), 2)
  tab.finger_up()
  expect on_show(tab) != between
  tab.back()
  expect on_show(tab) == between
}

test "a drag that goes on after Back or a new scene doesn't overwrite the railway before it" {
  set_time_limit(120s)
  tab = open_tablet()
  var before = on_show(tab)
  land(tab, 1, :knob(3))
  slide(tab, 1, :knob(3), 1)
  if each(false, true) {
    tab.back()
  } else {
    before = on_show(tab)
    tab.press_in("Heavy tail", "enter")
  }

  slide(tab, 1, :knob(3), 2)
  tab.finger_up()
  expect 450 <= post_height(tab, 3) <= 470
  tab.back()
  expect on_show(tab) == before
}
