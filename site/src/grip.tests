import test_tabs { BrowserTab, css, wait }
import ./helpers { open_heavy_tail_at_rest, place }

with test_tabs

// Wagon 20 is at 600 in both pictures. Wagons are 125 units apart in the close-up, and 11.56 on the
// whole line.
fn hold(tab: BrowserTab, picture: Str, x: F64, y: F64 = 90.0) {
  tab.point_at(css(picture), x, y)
  tab.pointer_down()
}

test "a wagon that's dragged in the close-up comes to the pointer, and brings the train" {
  tab = open_heavy_tail_at_rest()
  (held, engine) = (place(tab, 22), place(tab, 0))
  hold(tab, "#closeup", 870.0)
  expect tab.texts(css("#chosen")) == ["Wagon 22"]
  expect tab.texts(css("#closeup [data-vehicle='22']")) == ["22"]
  wait(500ms)
  expect place(tab, 22) == held

  tab.point_at(css("#closeup"), 1057.5, 90.0)

  // The train overshoots, and swings a few times before it settles.
  wait(10s)
  expect (place(tab, 22) - held).is_near(1.5 * 11.56, 0.3) and place(tab, 0) > engine
  expect tab.count(css("#closeup .band")) == 1 and tab.count(css(".caption b")) == 0
  tab.pointer_up()
  expect tab.count(css(".band")) == 0
}

test "on the whole line, a steady pull tows the train and a yank parts it" {
  (reach, partings) = each((100.0, 0), (360.0, 1))
  tab = open_heavy_tail_at_rest()
  (tail, engine) = (place(tab, 40), place(tab, 0))
  hold(tab, "#overview", tail)
  expect tab.texts(css("#chosen")) == ["Wagon 40"]
  tab.point_at(css("#overview"), tail + reach, 90.0)
  wait(3s)
  expect tab.count(css(".caption b")) == partings
  expect place(tab, 40) > tail + 30.0 and place(tab, 0) > engine
  expect tab.count(css("#overview .band")) == 1
  tab.pointer_up()
  expect tab.count(css(".band")) == 0
}

test "a press on the sky or on bare track picks nothing up" {
  (picture, x, y) =
    each(("#closeup", 850.0, 5.0), ("#overview", 500.0, 20.0), ("#overview", 200.0, 95.0))
  tab = open_heavy_tail_at_rest()
  hold(tab, picture, x, y: y)
  expect tab.count(css(".band")) == 0 and tab.texts(css("#chosen")) == ["Wagon 20"]
}

test "choosing a wagon leaves the page paused, and dragging it starts time again" {
  tab = open_heavy_tail_at_rest()
  tab.click("Pause")
  hold(tab, "#closeup", 725.0)
  expect tab.is_visible("Play")
  tab.point_at(css("#closeup"), 780.0, 90.0)
  expect tab.is_visible("Pause")
}

test "a wagon is let go if its train is replaced by a shorter one" {
  tab = open_heavy_tail_at_rest()
  hold(tab, "#overview", place(tab, 40))
  tab.press_in("Run-in", "enter")
  tab.point_at(css("#overview"), 1000.0, 90.0)
  wait(300ms)
  expect tab.count(css(".band")) == 0 and tab.count(css("#overview .mark")) == 24
}

test "a second finger doesn't steal or drop the wagon, and an interruption lets it go" {
  tab = open_heavy_tail_at_rest()
  tab.finger_down(css("#closeup"), 725.0, 90.0)
  tab.finger_down(css("#closeup"), 350.0, 90.0, finger: 2)
  tab.finger_up(finger: 2)
  expect tab.texts(css("#chosen")) == ["Wagon 21"] and tab.count(css(".band")) == 1
  tab.cancel_touch()
  expect tab.count(css(".band")) == 0
}

test "an interruption lets go on the whole line too" {
  tab = open_heavy_tail_at_rest()
  tab.finger_down(css("#overview"), 600.0, 90.0)
  expect tab.count(css(".band")) == 1
  tab.cancel_touch()
  expect tab.count(css(".band")) == 0
}

test "leaving the tab lets go" {
  tab = open_heavy_tail_at_rest()
  hold(tab, "#closeup", 725.0)
  expect tab.count(css(".band")) == 1
  tab.hide()
  expect tab.count(css(".band")) == 0
}
