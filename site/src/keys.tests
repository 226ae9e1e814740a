import test_tabs { css, wait }
import ./helpers { open_coal_train, open_heavy_tail_at_rest, open_page, place }

with test_tabs

test "the keys choose a wagon, and stop at each end of the train" {
  tab = open_heavy_tail_at_rest()
  tab.type("Wagons", "2")
  for (key, name) in [
    ("e", "Wagon 2"), ("q", "Wagon 1"), ("q", "Engine"), ("q", "Engine"), ("e", "Wagon 1"),
  ] {
    tab.press(key)
    expect tab.texts(css("#chosen")) == [name]
  }
}

test "a key that's held gives one nudge" {
  (key, sign) = each(("a", -1.0), ("d", 1.0))
  tab = open_heavy_tail_at_rest()
  tab.type("Chosen wagon", "30")
  start = place(tab, 30)
  tab.key_down(key)
  for _ in 0..5 { tab.key_repeat(key) }

  wait(200ms)
  expect (place(tab, 30) - start) * sign > 0.0 and tab.count(css(".caption b")) == 0
}

test "the keys snatch, pause and reset" {
  tab = open_heavy_tail_at_rest()
  tab.type("Chosen wagon", "0")
  tab.press("s")
  wait(200ms)
  tab.press("p")
  expect tab.is_visible("Play")
    and tab.texts(css("#closeup [data-coupling='1'] .tag")) == ["parted"]
  tab.press("r")
  expect tab.texts(css("#closeup [data-coupling='1'] .tag")) == ["slack"]
}

test "a key that's held drags the chosen wagon, and the train with it" {
  tab = open_heavy_tail_at_rest()
  (held, engine) = (place(tab, 20), place(tab, 0))
  tab.key_down("c")
  wait(3s)
  expect place(tab, 20) > held + 50.0 and place(tab, 0) > engine + 50.0
}

test "the keys tow the train either way by any vehicle, without parting it" {
  set_time_limit(120s)
  (key, sign) = each(("z", -1.0), ("c", 1.0))
  vehicle = each(0, 13, 40)
  tab = open_heavy_tail_at_rest()
  tab.click("Pause")
  tab.type("Chosen wagon", "{vehicle}")
  before = [0, 40].map(n => place(tab, n))
  tab.key_down(key)
  wait(300ms)

  // The pull starts at the chosen vehicle, and hasn't yet reached the far end.
  expect if vehicle == 40 { place(tab, 0) == before[0] } else { place(tab, 40) == before[1] }
  wait(4s)
  expect (place(tab, 0) - before[0]) * sign > 50.0 and (place(tab, 40) - before[1]) * sign > 50.0
  expect tab.texts(css("#hardest b")) != ["too hard"]
}

test "a key holds a wagon on a slope, until it comes up or the hold is interrupted" {
  set_time_limit(120s)
  tab = open_page(address: "/?railway=0.100.200.300.400.500.600.700.800.900.1000-c-10-5000-even")
  tab.key_down("x")
  wait(1s)
  held = place(tab, 1)
  wait(2s)
  expect place(tab, 1).is_near(held, 0.3)

  match each("key", "tab", "choice") {
    "key" => tab.key_up("x")
    "tab" => {
      tab.hide()
      tab.show()
    }
    else => tab.press("q")
  }

  wait(2s)
  expect place(tab, 1) < held - 10.0
}

test "a key goes on dragging when another key comes up" {
  tab = open_heavy_tail_at_rest()
  tab.type("Wagons", "1")
  tab.key_down("z")
  tab.key_down("c")
  tab.key_up("z")
  start = place(tab, 1)
  wait(1s)
  expect place(tab, 1) > start + 40.0
}

test "Reset lets go of a wagon, though its key is still down" {
  tab = open_coal_train(wagons: 10)
  tab.type("Chosen wagon", "10")
  start = place(tab, 10)
  tab.key_down("c")
  wait(500ms)
  expect place(tab, 10) > start
  tab.click("Reset")
  wait(1s)
  expect place(tab, 10) == start
}
