import random
import test_tabs { BrowserTab, css, wait }
import ./helpers { open_heavy_tail_at_rest, open_touch_screen, place, post_height, tile }

with test_tabs

fn drawn_loads(tab: BrowserTab, picture: Str, wagons: [Int]) -> List<Text> {
  wagons.map(n => tab.attribute(css("{picture} [data-vehicle='{n}']"), "data-body") else "")
}

test "a train can be cut to one wagon, and made up to sixty with the load that's picked" {
  tab = open_heavy_tail_at_rest()
  tab.type("Wagons", "1")
  wait(200ms)
  expect tab.count(css("#overview .vehicle")) == 2 and tab.texts(css("#chosen")) == ["Wagon 1"]

  tab.click("Oil 160 g")
  tab.type("Wagons", "60")
  wait(200ms)
  expect drawn_loads(tab, "#overview", [1, 2, 40, 41, 60])
    == ["empty", "empty", "coal", "oil", "oil"]
  expect tab.texts(css(".sliders b")) == ["60", "10 mm"] and tab.count(css(".tiles button")) == 60
}

test "a click loads one wagon, and Load all loads the rest" {
  tab = open_heavy_tail_at_rest()
  tab.click("Timber 120 g")
  tab.click("Wagon 20: empty")
  expect drawn_loads(tab, "#closeup", [19, 20, 21]) == ["empty", "timber", "coal"]
  tab.click("Load all")
  expect tab.count(css("#overview [data-body=timber]")) == 40
}

test "a sweep loads every wagon that it passes, and ends when the button comes up" {
  tab = open_heavy_tail_at_rest()
  tab.hover("Wagon 9: empty")
  tab.pointer_down()
  tab.point_at("Wagon 5: empty", 5.0, 5.0)
  tab.pointer_up()
  tab.hover("Wagon 2: empty")
  expect drawn_loads(tab, "#overview", [2, 4, 5, 7, 9, 10])
    == ["empty", "empty", "coal", "coal", "coal", "empty"]
}

test "a bump reaches the tail sooner with no free play" {
  (setting, has_arrived) = each(("0", true), ("16", false))
  tab = open_heavy_tail_at_rest()
  tab.type("Free play", setting)
  tab.type("Chosen wagon", "0")
  tail = place(tab, 40)
  tab.click("Nudge left")
  wait(900ms)
  expect (place(tab, 40) < tail) == has_arrived
}

test "a sweep ends when the pointer leaves the tiles" {
  tab = open_heavy_tail_at_rest()
  tab.hover("Wagon 9: empty")
  tab.pointer_down()
  tab.point_at("Load all", 5.0, 5.0)
  tab.pointer_up()
  tab.hover("Wagon 2: empty")
  expect drawn_loads(tab, "#overview", [2, 5]) == ["empty", "empty"]
}

test "changing the length keeps the free play and the track, and changing the play keeps the loads" {
  tab = open_heavy_tail_at_rest()
  tab.press_in("Height of post 2", "up")
  tab.type("Free play", "3")
  tab.type("Wagons", "21")
  expect tab.texts(css(".sliders b")) == ["21", "3 mm"]
  expect drawn_loads(tab, "#overview", [20, 21]) == ["empty", "coal"]
  expect post_height(tab, 2) == 350
}

test "sliding the length down and up again doesn't change the loads" {
  tab = open_heavy_tail_at_rest()
  tab.type("Wagons", "10")
  tab.type("Wagons", "40")
  expect drawn_loads(tab, "#overview", [10, 11, 20, 21]) == ["empty", "empty", "empty", "coal"]
}

test "a wagon's load changes only when it's loaded, whatever the sliders do" {
  set_time_limit(120s)
  lengths = [each(1, 25, 50), each(1, 10, 45), each(2, 60)]
  tab = open_heavy_tail_at_rest()
  var known = List.filled_by(40, index => if index < 20 { Cargo.empty } else { Cargo.coal })
  for turn, length in lengths {
    cargo = [Cargo.timber, Cargo.empty, Cargo.oil][turn]
    tab.click("{cargo.label} {cargo.grams} g")
    tab.type("Wagons", "{length}")
    while known.size < length { known.push(cargo) }

    index = length / 3
    tab.click("Wagon {index + 1}: {known[index].name}")
    known[index] = cargo
    tab.type("Free play", "{turn}")
    expect drawn_loads(tab, "#overview", List.filled_by(length, n => n + 1))
      == known[..length].map(it => "{it.name}")
  }
}

test "wagons that were cut off don't follow the player into another scene" {
  tab = open_heavy_tail_at_rest()
  tab.type("Wagons", "1")
  tab.click("Run-in")
  tab.click("Oil 160 g")
  tab.type("Wagons", "25")
  expect drawn_loads(tab, "#overview", [25]) == ["oil"]
}

fn coal_tiles(tab: BrowserTab) -> List<Text> { tab.texts(css(".tiles [data-body=coal]")) }

test "a pinch on the tiles loads nothing, and a tap loads one wagon" {
  tab = open_touch_screen()
  address = tab.address()
  tab.finger_down(tile(14), 15.0, 15.0)
  tab.finger_down(tile(47), 15.0, 15.0, finger: 2)
  tab.finger_move(tile(14), -25.0, -25.0)
  tab.finger_move(tile(47), 55.0, 55.0, finger: 2)
  tab.finger_up()
  tab.finger_up(finger: 2)
  expect tab.address() == address and coal_tiles(tab) == ["49", "50", "51", "52"]

  tab.tap(tile(14))
  expect coal_tiles(tab) == ["14", "49", "50", "51", "52"]
}

// Up to three fingers land on any tiles and each slides up or down. A mouse may be held down too.
test "no scroll or zoom by fingers changes a load" {
  set_time_limit(120s)
  var draw = random.new(each(1, 2, 3))
  tab = open_touch_screen(address: "/?scene=echo")
  tab.click("Oil 160 g")
  for _ in 0..6 {
    // This leaves room to slide, above the tiles and below them.
    tab.scroll_by("Oil 160 g", 0.0, tab.bounding_box(tile(1)).y - 400.0)
    has_mouse = draw.below(2) == 0
    if has_mouse {
      tab.hover(tile(1 + draw.below(40)))
      tab.pointer_down()
    }

    tiles = List.filled_by(1 + draw.below(3), _ => tile(1 + draw.below(40)))
    for n, target in tiles {
      tab.finger_down(target, 5.0 + 10.0 * F64(n), 15.0, finger: n + 1)
    }

    for n, target in tiles {
      tab.finger_move(target, 15.0, [-45.0, 75.0][draw.below(2)], finger: n + 1)
    }

    for n in 0..tiles.size { tab.finger_up(finger: n + 1) }

    if has_mouse {
      tab.hover("Oil 160 g")
      tab.pointer_up()
    }

    expect tab.address() == "/?scene=echo" and tab.count(css(".tiles [data-body=oil]")) == 0
  }
}

test "scrolling the tiles under a mouse changes no load, even if its button is down" {
  set_time_limit(120s)
  tab = open_heavy_tail_at_rest()
  tab.resize(390, 800)
  address = tab.address()
  tab.hover(tile(3))
  if each(false, true) { tab.pointer_down() }
  top = tab.bounding_box(tile(3)).y
  tab.press("down")
  wait(1s)
  expect tab.bounding_box(tile(3)).y < top - 30.0
  tab.scroll_by(tile(13), 0.0, 40.0)
  wait(1s)
  expect tab.address() == address
}
