import test_tabs { css, wait }
import ./helpers { open_coal_train, set_lever, settings, span, time_on, wedged }

with test_tabs

test "the lever brakes the engine at once, and only Train goes on to the wagons" {
  (setting, key, last) = each(("Engine", "b", 0), ("Train", "n", 3))
  by_key = each(false, true)
  tab = open_coal_train(wagons: 3)
  expect settings(tab) == ["Off", "Off"] and wedged(tab) == []
  if by_key { tab.press(key) } else { set_lever(tab, setting) }

  expect settings(tab) == ["Off", setting] and wedged(tab) == [0]
  wait(400ms)
  expect wedged(tab) == span(0, last)
  expect tab.texts(css("#closeup .brake")) == ["brake"] + List<Text>.filled(last, "air brake")

  if by_key { tab.press("v") } else { set_lever(tab, "Off") }

  expect settings(tab) == ["Off", "Off"] and wedged(tab) == span(1, last)
  wait(400ms)
  expect wedged(tab) == [] and tab.count(css("#closeup .brake")) == 0
}

test "neither the lever nor the throttle changes the other" {
  tab = open_coal_train(wagons: 3)
  tab.click("Ahead")
  set_lever(tab, "Train")
  wait(300ms)
  expect settings(tab) == ["Ahead", "Train"]
  tab.click("Back")
  expect settings(tab) == ["Back", "Train"]
  set_lever(tab, "Off")
  expect settings(tab) == ["Back", "Off"]
}

test "the air keeps the railway's time under Pause and Slow" {
  tab = open_coal_train()
  tab.click("Pause")
  start = time_on(tab)
  set_lever(tab, "Train")
  wait(1s)
  expect wedged(tab) == [0]

  tab.click("Slow")
  tab.click("Play")
  wait(2s)
  expect 350 < time_on(tab) - start < 450
  expect wedged(tab) == span(0, (time_on(tab) - start) / 50)
}
