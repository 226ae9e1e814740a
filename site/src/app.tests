import test_tabs { css, wait }
import ./helpers { leaning_train, news, open_page, place, span, wedged }

with test_tabs

test "the brakes' controls are all on a phone's screen, and the page explains them" {
  tab = open_page(address: "/?scene=braking")
  tab.resize(360, 800)
  wait(200ms)
  for box in tab.bounding_boxes(css(".toolbar button, .scenes button, .records span, .key > *")) {
    expect 0.0 <= box.x and box.x + box.width <= 360.0
  }

  expect not tab.overflows_horizontally(css("html, .panel"))
  for figure in ["with 1 N", "of 0.1 N", "50 ms", "with 0.3 N"] {
    expect tab.has_text(css(".brakes"), figure)
  }
}

test "the page explains uncoupling, and its button and caption move nothing on any screen" {
  set_time_limit(120s)
  tab = open_page(address: "/?railway={leaning_train}")
  tab.resize(each(360, 700, 1000), 800)
  wait(200ms)
  (button, handbrake) = (tab.bounding_box("Uncouple"), tab.bounding_box("Handbrake"))
  expect button.y == handbrake.y and button.x + button.width < handbrake.x
  top = tab.bounding_box(css("#closeup")).y
  tab.click("Uncouple")
  expect tab.has_text(css(".caption"), "still bunched")
    and tab.bounding_box(css("#closeup")).y == top
  expect tab.has_text(css(".uncoupling"), "just ahead of the chosen wagon")

  // The keys still work, though the button that had the focus is now disabled.
  tab.press("p")
  expect tab.is_visible("Play")
}

test "nothing that's pressed at random breaks the page" {
  set_time_limit(120s)
  tab = open_page()
  tab.set_frame_rate(2)
  tab.run_random_steps(40)
}

test "the README's example runs as shown" {
  tab = open_page()
  tab.click("There and back")
  wait(5s)
  expect tab.count(css(".paper [data-state=stretched]")) > 0
  expect tab.texts(css("#hardest b")) == ["3.7 N"]

  tab.click("Reset")
  tab.click("Uncouple")
  expect news(tab) == ["The train has parted between wagons 2 and 3."]
  (drawn, left) = (place(tab, 2), place(tab, 3))
  tab.click("Ahead")
  wait(3s)
  expect place(tab, 2) < drawn - 50.0 and place(tab, 3) == left and wedged(tab) == span(3, 36)

  tab.click("Reset")
  expect tab.count(css(".caption b")) == 0 and wedged(tab) == []
}
