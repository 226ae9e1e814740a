import test_tabs { BrowserTab, css, role, wait }
import ./helpers {
  hanging_train, numbers, open_heavy_tail_at_rest, open_touch_screen, post_height, span,
}

with test_tabs

test "dragging a knob bends the track under the train, and picks up no wagon" {
  tab = open_heavy_tail_at_rest()
  tab.type("Chosen wagon", "1")

  // The middle knob is under wagon 20, and a unit of the picture is 10 mm of height.
  tab.point_at(css("#overview"), 600.0, 118.0)
  tab.pointer_down()
  tab.point_at(css("#overview"), 640.0, 68.0)
  expect tab.count(css(".band")) == 0 and tab.texts(css("#chosen")) == ["Wagon 1"]
  tab.pointer_up()
  tab.point_at(css("#overview"), 600.0, 74.0)
  expect span(4, 8).map(post => post_height(tab, post)) == [300, 450, 800, 450, 300]
  expect numbers(tab, "#overview [data-vehicle='20']", "transform")[1].is_near(50.0, 0.5)
  expect tab.has_text(role(:status), "your own")
}

test "a hump that's made with the keys stretches the train, a dip bunches it, and Reset keeps them" {
  (key, level, state) = each(("up", 500, "stretched"), ("down", 100, "bunched"))
  tab = open_heavy_tail_at_rest()
  for _ in 0..4 { tab.press_in("Height of post 6", key) }

  tab.click("Reset")
  wait(100ms)
  expect span(4, 8).map(post => post_height(tab, post)) == [300, 300, level, 300, 300]
  expect tab.texts(css("#closeup [data-coupling='21'] .tag")) == [state]
}

test "a post goes no lower than the table" {
  tab = open_heavy_tail_at_rest()
  for _ in 0..8 { tab.press_in("Height of post 4", "down") }

  expect post_height(tab, 4) == 0
}

test "a knob is let go if it loses the focus or its pointer is canceled" {
  is_canceled = each(false, true)
  tab = open_heavy_tail_at_rest()
  tab.point_at(css("#overview"), 600.0, 118.0)
  tab.pointer_down()
  tab.point_at(css("#overview"), 600.0, 108.0)
  expect post_height(tab, 6) == 400
  if is_canceled { tab.fire_event("Height of post 6", "pointercancel") } else { tab.focus("Reset") }
  tab.point_at(css("#overview"), 600.0, 103.0)
  expect post_height(tab, 6) == 400
}

test "the left and right keys move a post by as little as a pointer can" {
  (key, level) = each(("left", 290), ("right", 310))
  tab = open_heavy_tail_at_rest()
  tab.press_in("Height of post 6", key)
  expect post_height(tab, 6) == level
}

// Where the middle of an element is, in the units of the whole line. On a phone, 8 px is 9 units.
fn middle_of(tab: BrowserTab, selector: Str) -> (F64, F64) {
  (frame, box) = (tab.bounding_box(css("#overview")), tab.bounding_box(css(selector)))
  unit = frame.width / numbers(tab, "#overview", "viewBox")[2]
  ((box.x + box.width / 2.0 - frame.x) / unit, (box.y + box.height / 2.0 - frame.y) / unit)
}

test "on a phone, a finger drags the same wagon down a steep hill as a mouse does" {
  set_time_limit(120s)
  tab = open_touch_screen(address: "/?railway={hanging_train}")
  address = tab.address()
  (x, y) = middle_of(tab, "#overview [data-vehicle='{each(6, 7, 8, 9)}'] rect")
  tab.point_at(css("#overview"), x, y)
  tab.pointer_down()
  by_mouse = tab.texts(css("#chosen"))
  tab.pointer_up()

  tab.type("Chosen wagon", "0")
  tab.finger_down(css("#overview"), x, y)
  tab.finger_move(css("#overview"), x - 28.0, y + 22.5)
  expect tab.address() == address
  expect tab.count(css("#overview .band")) == 1 and tab.texts(css("#chosen")) == by_mouse
}

test "on a phone, a finger on the knob under those wagons still bends the track" {
  tab = open_touch_screen(address: "/?railway={hanging_train}")
  (x, y) = middle_of(tab, "[aria-label='Height of post 6'] .face")
  tab.finger_down(css("#overview"), x, y)
  tab.finger_move(css("#overview"), x, y + 22.5)
  expect post_height(tab, 6) == 475 and tab.count(css(".band")) == 0
}

// Each has a width and an address. A narrow screen steepens a slope, and brings a knob nearer to
// it.
const hillsides: List<(Int, Text)> = [
  (390, "/?scene=runaway"),
  (320, "/?railway=0.0.0.0.350.700.1000.1000.1000.1000.1000-CCCCCCCCCCCCCCCCCCCC-10-4500-even"),
  (390, "/?railway=1000.1000.1000.1000.650.300.0.0.0.0.0-CCCCCCCCCCCCCCCCCCCC-10-4500-even"),
  (820, "/?railway=0.0.0.0.350.700.350.700.700.700.700-CCCCCCCCCCCCCCCCCCCC-10-4900-even"),
]

// The train stands still where it is, with no brake's wedge in the way.
fn open_hillside() -> BrowserTab {
  (width, address) = each(hillsides)
  tab = open_touch_screen(address: address, width: width)
  tab.click("Pause")
  tab.click("Release all handbrakes")
  tab
}

test "a finger on any wagon takes hold of the train, and never bends the track" {
  set_time_limit(120s)
  tab = open_hillside()
  address = tab.address()
  for number in 0..tab.count(css("#overview .vehicle")) {
    // This is where it stands on the rail, which is as near to a knob as it gets.
    foot = numbers(tab, "#overview [data-vehicle='{number}']", "transform")
    tab.finger_down(css("#overview"), foot[0], foot[1])
    tab.finger_move(css("#overview"), foot[0], foot[1] - 20.0)
    expect tab.address() == address and tab.count(css("#overview .band")) == 1
    expect tab.value("Chosen wagon") == "{number}"
    tab.finger_up()
  }
}

test "a finger on a knob bends the track, even at the edge that is nearest to the wagons" {
  set_time_limit(120s)
  tab = open_hillside()
  for post in [5, 6, 9] {
    knob = "[aria-label='Height of post {post}']"
    for (across, down) in [(-6.0, -6.0), (6.0, -6.0)] {
      level = F64(post_height(tab, post))
      (x, y) = middle_of(tab, "{knob} .face")
      way = if level < 500.0 { 1.0 } else { -1.0 }
      tab.finger_down(css("#overview"), x + across, y + down)
      tab.finger_move(css("#overview"), x + across, y + down - 20.0 * way)
      expect F64(post_height(tab, post)).is_near(level + 200.0 * way, 2.0)
      expect tab.count(css(".band")) == 0
      tab.finger_move(css("#overview"), x + across, y + down)
      tab.finger_up()
    }
  }
}
