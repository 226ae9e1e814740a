import test_tabs { BrowserTab, css, role, wait }
import ./helpers {
  loads_in_address, news, open_coal_train, open_heavy_tail_at_rest, open_page, parted_tally,
  set_lever, settings, wedged,
}

with test_tabs

test "the chosen wagon stays chosen while the train has it, and a scene chooses its own" {
  tab = open_coal_train(wagons: 10)
  tab.type("Chosen wagon", "7")
  tab.type("Free play", "5")
  tab.click("Reset")
  expect tab.texts(css("#chosen")) == ["Wagon 7"]
  for wagons in ["4", "10"] {
    tab.type("Wagons", wagons)
    expect tab.texts(css("#chosen")) == ["Wagon 4"]
  }

  tab.click("Heavy tail")
  expect tab.texts(css("#chosen")) == ["Wagon 20"]
}

test "a handbrake, a load and a bend leave a parted train running as it was" {
  tab = open_coal_train(wagons: 10)
  tab.type("Chosen wagon", "4")
  tab.click("Uncouple")
  tab.click("Ahead")
  wait(1s)
  tab.click("Handbrake")
  tab.click("Oil 160 g")
  tab.click("Load all")
  tab.press_in("Height of post 2", "up")
  wait(500ms)
  expect news(tab) == ["The train has parted between wagons 3 and 4."]
  expect settings(tab) == ["Ahead", "Off"]
  expect tab.address() == "/?railway=0.50.0.0.0.0.0.0.0.0.0-oooOoooooo-14-7500-even"
}

test "wagons that were cut off keep their handbrakes when the rest are released" {
  tab = open_page(address: "/?railway=0.0.0.0.0.0.0.0.0.0.0-cCcccoOt-14-7500-even")
  tab.type("Wagons", "4")
  tab.click("Release all handbrakes")
  expect loads_in_address(tab) == "cccc"
  tab.click("Empty 80 g")
  tab.type("Wagons", "10")
  expect loads_in_address(tab) == "cccccoOtee"
}

test "an address with an unknown scene opens the first, and says nothing of it" {
  tab = open_page(address: "/?scene=nonsense")
  expect tab.texts(css(".scenes [aria-pressed=true]")) == ["Over the hills"]
  expect tab.count(css(".toast")) == 0

  // A railway that can't be read does get a message there.
  tab.visit("/?railway=nonsense")
  expect tab.count(css(".toast")) == 1
}

test "keeping a change in the address doesn't set the train up again" {
  tab = open_heavy_tail_at_rest()
  tab.click("Snatch")
  wait(200ms)
  tab.click("Load all")
  tab.press_in("Height of post 2", "up")
  wait(200ms)
  expect tab.texts(css("#hardest b")) == ["too hard"] and tab.is_focused("Height of post 2")
}

test "each scene brings its own train and caption, whatever was chosen before" {
  tab = open_heavy_tail_at_rest()
  for (title, wagons, words) in [
    ("Starting freight", 60, "one at a time"),
    ("Run-in", 24, "slack runs in"),
    ("Braking", 30, "The air reaches"),
  ] {
    tab.click(title)
    wait(200ms)
    expect tab.count(css("#overview .mark")) == wagons and tab.has_text(role(:status), words)
    expect tab.texts(css(".scenes [aria-pressed=true]")) == [title]
    tab.type("Chosen wagon", "{wagons}")
  }
}

// The ways to stand a train back at its start.
type Restart = reset | length | play | scene | reload | back

fn restart(tab: BrowserTab, how: Restart) {
  match how {
    :reset => tab.click("Reset")
    :length => tab.type("Wagons", "{tab.count(css(".tiles button")) + 1}")
    :play => tab.type("Free play", "3")
    :scene => tab.click("Run-in")
    :reload => tab.reload()
    :back => tab.back()
  }
}

test "whatever stands the train back at its start releases the lever and the air" {
  set_time_limit(120s)
  tab = open_coal_train(wagons: 12)
  tab.press_in("Height of post 2", "up")
  set_lever(tab, "Train")
  wait(400ms)
  expect 3 < wedged(tab).size < 12
  restart(tab, each(Restart.all))
  for _ in 0..3 {
    expect settings(tab) == ["Off", "Off"] and wedged(tab) == []
    wait(100ms)
  }
}

test "whatever stands the train back at its start makes it whole" {
  set_time_limit(120s)
  tab = open_coal_train(wagons: 4)
  tab.click("Handbrake")
  tab.click("Uncouple")
  expect parted_tally(tab) == "1 parted" and tab.is_visible("Wagon 3: coal, handbrake set")
  restart(tab, each(Restart.all))
  expect news(tab) == [] and not tab.is_disabled("Uncouple")
}
