import test_tabs { BrowserTab, css, role, wait }
import ./helpers { hanging_train, numbers, open_level_line, open_touch_screen }

with test_tabs

fn heights(tab: BrowserTab) -> List<Text> {
  List.filled_by(5, n => tab.attribute("Height of post {n + 4}", "aria-valuenow") else "")
}

test "dragging a knob bends the track under the train, and picks up no wagon" {
  tab = open_level_line()
  tab.type("Chosen wagon", "1")

  // The middle knob is under wagon 20, and a unit of the picture is 10 mm of height.
  tab.point_at(css("#overview"), 600.0, 118.0)
  tab.pointer_down()
  tab.point_at(css("#overview"), 640.0, 68.0)
  expect tab.count(css(".band")) == 0 and tab.texts(css("#chosen")) == ["Wagon 1"]
  tab.pointer_up()
  tab.point_at(css("#overview"), 600.0, 74.0)
  expect heights(tab) == ["300", "450", "800", "450", "300"]
  expect numbers(tab, "#overview [data-vehicle='20']", "transform")[1].is_near(50.0, 0.5)
  expect tab.has_text(role(:status), "your own")
}

test "a hump that's made with the keys stretches the train, a dip bunches it, and Reset keeps them" {
  (key, level, state) = each(("up", "500", "stretched"), ("down", "100", "bunched"))
  tab = open_level_line()
  for _ in 0..4 { tab.press_in("Height of post 6", key) }

  tab.click("Reset")
  wait(100ms)
  expect heights(tab) == ["300", "300", level, "300", "300"]
  expect tab.texts(css("#closeup [data-coupling='21'] .tag")) == [state]
}

test "a post goes no lower than the table" {
  tab = open_level_line()
  for _ in 0..8 { tab.press_in("Height of post 4", "down") }

  expect heights(tab)[0] == "0"
}

test "a knob is let go if it loses the focus or its pointer is canceled" {
  is_canceled = each(false, true)
  tab = open_level_line()
  tab.point_at(css("#overview"), 600.0, 118.0)
  tab.pointer_down()
  tab.point_at(css("#overview"), 600.0, 108.0)
  expect heights(tab)[2] == "400"
  if is_canceled { tab.fire_event("Height of post 6", "pointercancel") } else { tab.focus("Reset") }
  tab.point_at(css("#overview"), 600.0, 103.0)
  expect heights(tab)[2] == "400"
}

test "the left and right keys move a post by as little as a pointer can" {
  (key, level) = each(("left", "290"), ("right", "310"))
  tab = open_level_line()
  tab.press_in("Height of post 6", key)
  expect heights(tab)[2] == level
}

// Where the middle of an element is, in the units of the whole line. On a phone, 8 px is 9 units.
fn middle_of(tab: BrowserTab, selector: Str) -> (F64, F64) {
  (frame, box) = (tab.bounding_box(css("#overview")), tab.bounding_box(css(selector)))
  unit = frame.width / numbers(tab, "#overview", "viewBox")[2]
  ((box.x + box.width / 2.0 - frame.x) / unit, (box.y + box.height / 2.0 - frame.y) / unit)
}

test "on a phone, a finger drags the same wagon down a steep hill as a mouse does" {
  set_time_limit(120s)
  tab = open_touch_screen(address: "/?railway={hanging_train}")
  address = tab.address()
  (x, y) = middle_of(tab, "#overview [data-vehicle='{each(6, 7, 8, 9)}'] rect")
  tab.point_at(css("#overview"), x, y)
  tab.pointer_down()
  by_mouse = tab.texts(css("#chosen"))
  tab.pointer_up()

  tab.type("Chosen wagon", "0")
  tab.finger_down(css("#overview"), x, y)
  tab.finger_move(css("#overview"), x - 28.0, y + 22.5)
  expect tab.address() == address
  expect tab.count(css("#overview .band")) == 1 and tab.texts(css("#chosen")) == by_mouse
}

test "on a phone, a finger on the knob under those wagons still bends the track" {
  tab = open_touch_screen(address: "/?railway={hanging_train}")
  (x, y) = middle_of(tab, "[aria-label='Height of post 6'] .face")
  tab.finger_down(css("#overview"), x, y)
  tab.finger_move(css("#overview"), x, y + 22.5)
  expect heights(tab)[2] == "475" and tab.count(css(".band")) == 0
}
