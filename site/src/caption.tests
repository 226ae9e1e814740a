import test_tabs { BrowserTab, css, wait }
import ./helpers {
  leaning_train, news, open_heavy_tail_at_rest, open_page, parted_tally, set_lever, span, uncouple,
  wedged,
}

with test_tabs

test "the caption counts the places where the train has parted" {
  tab = open_heavy_tail_at_rest()
  for end in ["0", "40"] {
    tab.type("Chosen wagon", end)
    tab.click("Snatch")
  }

  wait(200ms)
  expect news(tab) == ["The train has parted in 2 places."]
  expect parted_tally(tab) == "2 parted"
}

test "a train that has stopped bunched says that it's uncoupled, and parts as the engine draws away" {
  tab = open_page(address: "/?scene=braking")
  wait(3s)
  uncouple(tab, 6)
  expect news(tab) == ["The train is uncoupled between wagons 5 and 6, but still bunched."]
  expect tab.is_disabled("Uncouple") and parted_tally(tab) == "0 parted"
  expect tab.texts(css(".scenes [aria-pressed=true]")) == ["Braking"]

  set_lever(tab, "Off")
  tab.click("Ahead")
  wait(2s)
  expect news(tab) == ["The train has parted between wagons 5 and 6."]
    and wedged(tab) == span(6, 30)
}

test "the caption tells of a parting and of couplings that are still bunched" {
  set_time_limit(120s)
  tab = open_page(address: "/?railway={leaning_train}")
  uncouple(tab, 1)
  tab.click("Ahead")
  wait(2s)
  uncouple(tab, 5)
  wait(1s)
  parting = "The train has parted behind the engine."
  expect news(tab) == [parting, "It's uncoupled between wagons 4 and 5, but still bunched."]
  expect tab.texts(css(".tally li"))[2..4] == ["9 bunched", "1 parted"]

  uncouple(tab, 8)
  wait(1s)
  expect news(tab) == [parting, "It's uncoupled in 2 places, but still bunched."]
}

test "the page fits a phone and a tablet, and its caption never pushes the train about" {
  tab = open_page()
  tab.resize(each(360, 700, 1000, 1140), 800)
  wait(200ms)
  top = tab.bounding_box(css("#closeup")).y
  tab.click("Breakaway")
  expect tab.bounding_box(css("#closeup")).y == top
  wait(300ms)
  expect tab.count(css(".caption b")) == 1 and tab.bounding_box(css("#closeup")).y == top
  expect not tab.overflows_horizontally(css("html, .panel"))
}

// Where the close-up begins at the narrowest width that each height of caption has, and on a phone.
fn tops(tab: BrowserTab) -> List<F64> {
  [320, 390, 441, 861].map(width => {
    tab.resize(width, 800)
    expect not tab.overflows_horizontally(css("html, .caption"))
    tab.bounding_box(css("#closeup")).y
  })
}

// The last so many couplings in this state. Their numbers have two digits, so they take most room.
fn last_in(tab: BrowserTab, state: Str, count: Int) -> List<Int> {
  span(11, 52)
    .filter(n => tab.attribute(css("#overview [data-coupling='{n}'] .mark"), "data-state") == state)
    .reversed()[..count]
}

fn said_of(couplings: [Int]) -> Text {
  [number] = couplings else return "in {couplings.size} places"
  "between wagons {number - 1} and {number}"
}

test "the caption tells of every coupling that's undone, whatever the mix, and keeps its height" {
  set_time_limit(120s)
  tab = open_page()
  tab.click("Pause")
  tab.click("Reset")
  before = tops(tab)
  (parted, bunched) = (last_in(tab, "stretched", each(0..3)), last_in(tab, "bunched", each(0..3)))
  for wagon in parted + bunched { uncouple(tab, wagon) }

  parting = "The train has parted {said_of(parted)}."
  uncoupled = "uncoupled {said_of(bunched)}, but still bunched."
  expect tab.texts(css(".caption"))[0] == match (parted.size, bunched.size) {
    (0, 0) => scenes.caption(:hills)
    (_, 0) => "{parting} Push it together to couple up, or press Reset."
    (0, _) => "The train is {uncoupled} Draw the front away to part it."
    else => "{parting} It's {uncoupled}"
  }

  expect tops(tab) == before
}
