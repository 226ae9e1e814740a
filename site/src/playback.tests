import test_tabs { css }
import ./helpers { open_coal_train }

with test_tabs

test "a pause outlasts changes to the railway, and ends when the train is set going" {
  tab = open_coal_train(wagons: 10)
  tab.click("Pause")
  tab.click(css("[aria-labelledby=throttle] button", text: "Off"))
  tab.press_in("Height of post 2", "up")
  tab.click("Oil 160 g")
  tab.click("Load all")
  tab.type("Wagons", "8")
  tab.type("Free play", "5")
  tab.click("Reset")
  tab.back()
  expect tab.is_visible("Play")

  tab.click(each("Ahead", "Run-in", "Snatch"))
  expect tab.is_visible("Pause")
}
