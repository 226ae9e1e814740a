import test_tabs { BrowserTab, css }
import ./helpers { loads_in_address, open_coal_train, open_page, post_height, tile }

with test_tabs

test "a run of key presses on one knob is one step of Back" {
  tab = open_coal_train(wagons: 10)
  level = tab.address()
  for knob in [2, 2, 2, 4, 4] { tab.press_in("Height of post {knob}", "up") }

  expect post_height(tab, 2) == 150 and post_height(tab, 4) == 100
  tab.back()
  expect post_height(tab, 2) == 150 and post_height(tab, 4) == 0
  tab.back()
  expect post_height(tab, 2) == 0 and tab.address() == level
}

test "a run of key presses on one slider is one step of Back" {
  tab = open_coal_train(wagons: 10)
  for slider in ["Wagons", "Wagons", "Free play", "Free play"] { tab.press_in(slider, "left") }

  expect tab.texts(css(".sliders b")) == ["8", "12 mm"]
  tab.back()
  expect tab.texts(css(".sliders b")) == ["8", "14 mm"]
  tab.back()
  expect tab.texts(css(".sliders b")) == ["10", "14 mm"]
}

test "a sweep over the tiles is one step of Back, and a click after it is another" {
  tab = open_coal_train(wagons: 10)
  tab.click("Oil 160 g")
  tab.hover(tile(2))
  tab.pointer_down()
  for number in 3..=5 { tab.point_at(tile(number), 5.0, 5.0) }

  tab.pointer_up()
  tab.click(tile(8))
  expect loads_in_address(tab) == "cooooccocc"
  tab.back()
  expect loads_in_address(tab) == "cooooccccc"
  tab.back()
  expect loads_in_address(tab) == "cccccccccc"
}

test "opening the scene that's already open is no step of Back" {
  tab = open_page(address: "/?scene=echo")
  for _ in 0..3 { tab.click("Run-in") }

  tab.back()
  expect tab.address() == "/?scene=echo"
  expect tab.texts(css(".scenes [aria-pressed=true]")) == ["Heavy tail"]
}
