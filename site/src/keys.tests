import test_tabs { css, wait }
import ./helpers { open_level_line, place }

with test_tabs

test "the keys choose a wagon, and stop at each end of the train" {
  tab = open_level_line()
  tab.type("Wagons", "2")
  for (key, name) in [
    ("e", "Wagon 2"), ("q", "Wagon 1"), ("q", "Engine"), ("q", "Engine"), ("e", "Wagon 1"),
  ] {
    tab.press(key)
    expect tab.texts(css("#chosen")) == [name]
  }
}

test "a key that's held gives one nudge" {
  (key, sign) = each(("a", -1.0), ("d", 1.0))
  tab = open_level_line()
  tab.type("Chosen wagon", "30")
  start = place(tab, 30)
  tab.key_down(key)
  for _ in 0..5 { tab.key_repeat(key) }

  wait(200ms)
  expect (place(tab, 30) - start) * sign > 0.0 and tab.count(css(".caption b")) == 0
}

test "the keys snatch, pause and reset" {
  tab = open_level_line()
  tab.type("Chosen wagon", "0")
  tab.press("s")
  wait(200ms)
  tab.press("p")
  expect tab.is_visible("Play")
    and tab.texts(css("#closeup [data-coupling='1'] .tag")) == ["parted"]
  tab.press("r")
  expect tab.texts(css("#closeup [data-coupling='1'] .tag")) == ["slack"]
}

test "a key that's held drags the chosen wagon, and the train with it" {
  tab = open_level_line()
  (held, engine) = (place(tab, 20), place(tab, 0))
  tab.key_down("c")
  wait(3s)
  expect place(tab, 20) > held + 50.0 and place(tab, 0) > engine + 50.0
}
