import test_tabs { css, wait }
import ./helpers { news, numbers, open_heavy_tail_at_rest, parted_tally, place }

with test_tabs

test "a nudge moves the chosen wagon the way that it says, and not yet the far end" {
  (button, sign) = each(("Nudge left", -1.0), ("Nudge right", 1.0))
  tab = open_heavy_tail_at_rest()
  tab.type("Chosen wagon", "5")
  expect tab.texts(css("#chosen")) == ["Wagon 5"]
  (fifth, last) = (place(tab, 5), place(tab, 40))
  tab.click(button)
  wait(300ms)

  // It has 5 mm to go before it meets a neighbor.
  expect (place(tab, 5) - fifth) * sign > 5.0 * 0.1156 and place(tab, 40) == last
}

test "a snatch parts the train where the page says, and Reset mends it" {
  (chosen, coupling, words) =
    each(("0", 1, "behind the engine"), ("40", 40, "between wagons 39 and 40"))
  tab = open_heavy_tail_at_rest()
  start = place(tab, 0)
  tab.type("Chosen wagon", chosen)
  tab.click("Snatch")
  wait(200ms)
  expect news(tab) == ["The train has parted {words}."]
  expect tab.attribute(css("#overview [data-coupling='{coupling}'] .mark"), "data-state")
    == "parted"
  expect parted_tally(tab) == "1 parted" and tab.texts(css("#hardest b")) == ["too hard"]
  expect numbers(tab, ".paper [data-state=parted]", "d")[1] == F64(coupling)

  tab.click("Reset")
  expect tab.texts(css(".tally li")) == ["0 stretched", "40 slack", "0 bunched", "0 parted"]
  expect tab.texts(css("#hardest b")) == ["0.0 N"] and tab.count(css(".caption b")) == 0
  expect place(tab, 0) == start
}

test "the engine goes ahead to the left, and backs to the right" {
  (button, sign) = each(("Ahead", -1.0), ("Back", 1.0))
  tab = open_heavy_tail_at_rest()
  start = place(tab, 0)
  tab.click(button)
  wait(1s)

  // At its top speed of 250 mm a second, it would cover 29 units.
  expect 20.0 < (place(tab, 0) - start) * sign < 29.0
  expect tab.attribute(button, "aria-pressed") == "true"
}
