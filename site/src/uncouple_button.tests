import test_tabs { BrowserTab, becomes_true, css, wait }
import ./helpers {
  hanging_train, news, numbers, open_coal_train, open_page, parted_tally, place, set_lever,
  settings, span, time_on, uncouple, wedged,
}

with test_tabs

// On the whole line, a meter is this many units across.
const meter = 115.6

fn open_hanging_train() -> BrowserTab { open_page(address: "/?railway={hanging_train}") }

fn places(tab: BrowserTab) -> List<F64> { span(0, 10).map(n => place(tab, n)) }
fn hardest(tab: BrowserTab) -> Text { tab.texts(css("#hardest b"))[0] }

test "the front runs down the hill, the handbraked wagons stay, and Hardest pull keeps its figure" {
  tab = open_hanging_train()
  start = places(tab)
  uncouple(tab, 9)
  expect news(tab) == ["The train has parted between wagons 8 and 9."]
  wait(3s)
  expect span(0, 8).all(n => (start[n] - place(tab, n)).is_near(meter, 0.2 * meter))
  expect places(tab)[9..] == start[9..] and wedged(tab) == [9, 10]
  expect hardest(tab) == "0.5 N"
  expect numbers(tab, ".paper g:first-child [data-state=parted]", "d")[1] == 9.0
}

test "the key parts a paused train without moving it, and the air follows after Play" {
  tab = open_hanging_train()
  tab.click("Pause")
  tab.type("Chosen wagon", "5")
  (start, paused_at) = (places(tab), time_on(tab))
  tab.press("u")
  wait(300ms)
  expect tab.texts(css("#closeup [data-coupling='5'] .tag")) == ["parted"]
  expect tab.attribute(css("#overview [data-coupling='5'] .mark"), "data-state") == "parted"
  expect parted_tally(tab) == "1 parted" and tab.is_visible("Play")
  expect places(tab) == start and wedged(tab) == [9, 10]

  tab.click("Play")
  for _ in 0..10 {
    wait(100ms)
    expect wedged(tab) == span(5, 4 + min((time_on(tab) - paused_at) / 50, 4)) + [9, 10]
  }

  expect wedged(tab) == span(5, 10)
}

test "two cuts leave the engine to run alone, and Reset or a reload makes the train whole" {
  tab = open_hanging_train()
  (start, address) = (places(tab), tab.address())
  tab.click("Pause")
  for wagon in [9, 1] { uncouple(tab, wagon) }

  expect news(tab) == ["The train has parted in 2 places."]
  tab.click("Play")
  wait(3s)
  expect start[0] - place(tab, 0) > meter and wedged(tab) == span(1, 10)
  expect tab.address() == address

  if each(false, true) { tab.reload() } else { tab.click("Reset") }

  wait(500ms)
  expect news(tab) == [] and parted_tally(tab) == "0 parted"
  expect places(tab) == start and wedged(tab) == [9, 10]
}

test "a stalled engine leaves 25 wagons and comes back for them, with a figure all the while" {
  set_time_limit(120s)
  tab = open_coal_train()
  set_lever(tab, "Train")
  wait(2s)
  tab.click("Ahead")
  wait(5s)
  (engine, left) = (place(tab, 0), place(tab, 6))
  uncouple(tab, 6)
  expect settings(tab) == ["Ahead", "Train"]
  set_lever(tab, "Off")
  wait(3s)
  expect engine - place(tab, 0) > 0.7 * meter and place(tab, 6).is_near(left, 0.005 * meter)
  expect wedged(tab) == span(6, 30) and hardest(tab).ends_with(" N")

  tab.click("Back")
  expect becomes_true(4s, () => news(tab) == [])
  wait(1300ms)
  expect wedged(tab) == [] and hardest(tab).ends_with(" N") and not tab.is_disabled("Uncouple")
}

test "the engine and a parted wagon can't be uncoupled, and a tear is still too hard" {
  tab = open_hanging_train()
  tab.type("Chosen wagon", "0")
  tab.press("u")
  expect tab.is_disabled("Uncouple") and parted_tally(tab) == "0 parted"
  uncouple(tab, 9)
  tab.press("u")
  expect tab.is_disabled("Uncouple") and parted_tally(tab) == "1 parted"
  wait(1s)

  tab.type("Chosen wagon", "0")
  tab.click("Snatch")
  wait(200ms)
  expect parted_tally(tab) == "2 parted" and hardest(tab) == "too hard"
  tab.type("Chosen wagon", "1")
  expect tab.is_disabled("Uncouple")
}

test "a key that was already pushing the wagon doesn't couple it up again" {
  tab = open_coal_train(wagons: 4)
  tab.key_down("z")
  wait(200ms)
  tab.click("Pause")
  tab.key_down("u")
  tab.click("Play")
  wait(2s)
  expect tab.is_disabled("Uncouple") and wedged(tab) == [3, 4]
}

test "a key couples wagons up while the engine is backing far away" {
  set_time_limit(120s)
  tab = open_coal_train(wagons: 10)
  uncouple(tab, 1)
  tab.click("Ahead")
  wait(8s)
  tab.click("Back")
  uncouple(tab, 6)
  tab.key_down("z")
  wait(1s)
  tab.key_up("z")
  wait(1s)
  expect news(tab) == ["The train has parted behind the engine."] and tab.is_enabled("Uncouple")
}
