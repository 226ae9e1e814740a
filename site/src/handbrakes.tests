import test_tabs { BrowserTab, css, wait }
import ./helpers { framed, open_coal_train, open_page, place, set_lever, settings, span, wedged }

with test_tabs

fn press_handbrake(tab: BrowserTab, wagon: Int) {
  tab.type("Chosen wagon", "{wagon}")
  tab.click("Handbrake")
}

test "the button and the key set and release the chosen wagon's handbrake at once" {
  by_key = each(false, true)
  tab = open_coal_train(wagons: 4)
  tab.click("Pause")
  for is_set in [true, false] {
    if by_key { tab.press("h") } else { tab.click("Handbrake") }

    expect tab.attribute("Handbrake", "aria-pressed") == "{is_set}"
    expect wedged(tab) == if is_set { [3] } else { [] }
    expect tab.is_visible("Wagon 3: coal, handbrake set") == is_set and tab.is_visible("Play")
  }
}

test "the engine has no handbrake, and releasing none leaves a scene as it is" {
  tab = open_page()
  tab.type("Chosen wagon", "0")
  tab.press("h")
  tab.click("Release all handbrakes")
  expect tab.is_disabled("Handbrake") and wedged(tab) == []
  expect tab.texts(css(".scenes [aria-pressed=true]")) == ["Over the hills"]
}

test "the close-up tells a handbrake from an air brake" {
  tab = open_coal_train(wagons: 3)
  press_handbrake(tab, 2)
  set_lever(tab, "Train")
  wait(400ms)
  expect tab.texts(css("#closeup .brake")) == ["brake", "air brake", "handbrake", "air brake"]
  expect framed(tab) == ["2"]
}

test "setting a handbrake or releasing them all doesn't stand the train back at its start" {
  tab = open_coal_train(wagons: 3)
  start = place(tab, 0)
  tab.click("Ahead")
  set_lever(tab, "Engine")
  for button in ["Handbrake", "Release all handbrakes"] {
    wait(500ms)
    before = place(tab, 0)
    tab.click(button)
    expect place(tab, 0) == before < start and settings(tab) == ["Ahead", "Engine"]
  }
}

test "handbrakes outlast a reload and being cut off, and Back undoes releasing them" {
  set_time_limit(120s)
  tab = open_coal_train()
  for wagon in [3, 30] { press_handbrake(tab, wagon) }

  set_lever(tab, "Train")
  wait(400ms)
  tab.reload()
  expect settings(tab) == ["Off", "Off"] and wedged(tab) == [3, 30]

  tab.type("Wagons", "10")
  expect wedged(tab) == [3]
  tab.type("Wagons", "31")
  expect wedged(tab) == [3, 30] and framed(tab) == ["3", "30"]

  tab.click("Release all handbrakes")
  expect wedged(tab) == [] and framed(tab) == []
  tab.back()
  expect wedged(tab) == [3, 30] and tab.is_visible("Wagon 31: coal")
}

test "a handbrake stays set through a new load, a new free play and Reset, but not a scene" {
  tab = open_coal_train(wagons: 4)
  press_handbrake(tab, 2)
  tab.click("Oil 160 g")
  tab.click("Load all")
  tab.type("Free play", "3")
  tab.click("Reset")
  expect wedged(tab) == [2] and tab.is_visible("Wagon 2: oil, handbrake set")
  tab.click("Run-in")
  expect wedged(tab) == []
}

test "after Reset, one handbrake lets the train slide down the hill, and two hold it" {
  tab = open_page(
    address: "/?railway=0.0.0.100.400.700.1000.1000.1000.1000.1000-cccccccccc-10-4500-even"
  )
  for (wagon, is_held) in [(10, false), (9, true)] {
    press_handbrake(tab, wagon)
    tab.click("Reset")
    start = place(tab, 5)
    wait(2s)
    expect if is_held { place(tab, 5) == start } else { place(tab, 5) < start - 10.0 }
  }

  expect span(1, 9).all(n => {
    tab.attribute(css("#overview [data-coupling='{n}'] .mark"), "data-state") == "stretched"
  })
}
