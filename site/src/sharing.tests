import test_tabs { css }
import ./helpers { open_heavy_tail_at_rest, open_page, post_height }

with test_tabs

test "a copied link opens the same track and train" {
  tab = open_heavy_tail_at_rest()
  tab.type("Wagons", "2")
  tab.type("Free play", "7")
  tab.click("Wagon 2: empty")
  tab.click("Handbrake")
  tab.press_in("Height of post 2", "up")
  tab.click("Copy link")
  copied = tab.copied() else panic("nothing was copied")
  (_, query) = copied.cut('?')

  friend = open_page(address: "/?{query else ""}")
  expect friend.texts(css(".sliders b")) == ["2", "7 mm"]
  expect friend.is_visible("Wagon 1: empty") and friend.is_visible("Wagon 2: coal, handbrake set")
  expect post_height(friend, 2) == 350
}

test "a damaged link says so, and opens the first scene" {
  tab = open_page(address: "/?railway=300.300")
  expect tab.is_visible("That link's railway couldn't be read.")
  expect tab.texts(css(".scenes [aria-pressed=true]")) == ["Over the hills"]
}
