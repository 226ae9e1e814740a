import test_tabs { css }
import ./helpers { open_level_line, open_page }

with test_tabs

test "a copied link opens the same track and train" {
  tab = open_level_line()
  tab.type("Wagons", "2")
  tab.type("Free play", "7")
  tab.click("Wagon 2: empty")
  tab.press_in("Height of post 2", "up")
  tab.click("Copy link")
  copied = tab.copied() else panic("nothing was copied")
  (_, query) = copied.cut('?')

  friend = open_page(address: "/?{query else ""}")
  expect friend.texts(css(".sliders b")) == ["2", "7 mm"]
  expect friend.is_visible("Wagon 1: empty") and friend.is_visible("Wagon 2: coal")
  expect friend.attribute("Height of post 2", "aria-valuenow") == "350"
}

test "a damaged link says so, and opens the first scene" {
  tab = open_page(address: "/?railway=300.300")
  expect tab.is_visible("That link's railway couldn't be read.")
  expect tab.texts(css(".scenes [aria-pressed=true]")) == ["Over the hills"]
}

test "the player's own railway is still there after a reload, or a look at a scene" {
  tab = open_level_line()
  tab.type("Wagons", "2")
  tab.press_in("Height of post 2", "up")
  if each(true, false) {
    tab.reload()
  } else {
    tab.click("Run-in")
    tab.back()
  }

  expect tab.texts(css(".sliders b")) == ["2", "10 mm"]
  expect tab.attribute("Height of post 2", "aria-valuenow") == "350"
}
