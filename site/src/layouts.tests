import test_tabs { css, wait }
import ./helpers { loads_in_address, news, open_coal_train, open_heavy_tail_at_rest, open_page, settings }

with test_tabs

test "the chosen wagon stays chosen while the train has it, and a scene chooses its own" {
  tab = open_coal_train(wagons: 10)
  tab.type("Chosen wagon", "7")
  tab.type("Free play", "5")
  tab.click("Reset")
  expect tab.texts(css("#chosen")) == ["Wagon 7"]
  for wagons in ["4", "10"] {
    tab.type("Wagons", wagons)
    expect tab.texts(css("#chosen")) == ["Wagon 4"]
  }

  tab.click("Heavy tail")
  expect tab.texts(css("#chosen")) == ["Wagon 20"]
}

test "a handbrake, a load and a bend leave a parted train running as it was" {
  tab = open_coal_train(wagons: 10)
  tab.type("Chosen wagon", "4")
  tab.click("Uncouple")
  tab.click("Ahead")
  wait(1s)
  tab.click("Handbrake")
  tab.click("Oil 160 g")
  tab.click("Load all")
  tab.press_in("Height of post 2", "up")
  wait(500ms)
  expect news(tab) == ["The train has parted between wagons 3 and 4."]
  expect settings(tab) == ["Ahead", "Off"]
  expect tab.address() == "/?railway=0.50.0.0.0.0.0.0.0.0.0-oooOoooooo-14-7500-even"
}

test "wagons that were cut off keep their handbrakes when the rest are released" {
  tab = open_page(address: "/?railway=0.0.0.0.0.0.0.0.0.0.0-cCcccoOt-14-7500-even")
  tab.type("Wagons", "4")
  tab.click("Release all handbrakes")
  expect loads_in_address(tab) == "cccc"
  tab.click("Empty 80 g")
  tab.type("Wagons", "10")
  expect loads_in_address(tab) == "cccccoOtee"
}

test "an address with an unknown scene opens the first, and says nothing of it" {
  tab = open_page(address: "/?scene=nonsense")
  expect tab.texts(css(".scenes [aria-pressed=true]")) == ["Over the hills"]
  expect tab.count(css(".toast")) == 0

  // A railway that can't be read does get a message there.
  tab.visit("/?railway=nonsense")
  expect tab.count(css(".toast")) == 1
}

test "keeping a change in the address doesn't set the train up again" {
  tab = open_heavy_tail_at_rest()
  tab.click("Snatch")
  wait(200ms)
  tab.click("Load all")
  tab.press_in("Height of post 2", "up")
  wait(200ms)
  expect tab.texts(css("#hardest b")) == ["too hard"] and tab.is_focused("Height of post 2")
}
