import test_tabs { BrowserTab, css, open_blank_tab, wait }
import ./helpers { numbers, open_coal_train, open_heavy_tail_at_rest, open_page, place, time_on }

with test_tabs

test "a pause outlasts changes to the railway, and ends when the train is set going" {
  tab = open_coal_train(wagons: 10)
  tab.click("Pause")
  tab.click(css("[aria-labelledby=throttle] button", text: "Off"))
  tab.press_in("Height of post 2", "up")
  tab.click("Oil 160 g")
  tab.click("Load all")
  tab.type("Wagons", "8")
  tab.type("Free play", "5")
  tab.click("Reset")
  tab.back()
  expect tab.is_visible("Play")

  tab.click(each("Ahead", "Run-in", "Snatch"))
  expect tab.is_visible("Pause")
}

// How far the paper moves in a second, in milliseconds.
fn measured_pace(tab: BrowserTab) -> F64 {
  wait(200ms)
  before = numbers(tab, ".paper g:first-child", "transform")[0]
  wait(1s)
  before - numbers(tab, ".paper g:first-child", "transform")[0]
}

test "time can be slowed and paused, and a nudge starts it again" {
  tab = open_heavy_tail_at_rest()
  tab.click("Slow")
  expect measured_pace(tab).is_near(200.0, 1.0)
  tab.click("Pause")
  expect measured_pace(tab) == 0.0 and tab.is_visible("Play")
  tab.click("Slow")
  tab.click("Nudge left")
  expect measured_pace(tab).is_near(1000.0, 1.0) and tab.is_visible("Pause")
}

test "for someone who has asked for less motion, the train waits for Play" {
  tab = open_blank_tab()
  tab.set_reduced_motion(true)
  tab.visit("/")
  start = place(tab, 0)
  wait(300ms)
  expect place(tab, 0) == start
  tab.click("Play")
  wait(300ms)
  expect place(tab, 0) < start
}

test "a tab that has been hidden picks up where it left off" {
  tab = open_page()
  wait(500ms)
  before = time_on(tab)
  tab.hide()
  wait(5s)
  tab.show()
  wait(300ms)
  expect 0 < time_on(tab) - before <= 400
}
