import test_tabs { becomes_true, css, wait }
import ./helpers { numbers, open_page }

with test_tabs

test "each coupling in sight has one word, which agrees with its pin and with the whole line" {
  tab = open_page()
  var seen = Set<Text>()
  tab.set_frame_rate(50)
  for _ in 0..12 {
    wait(20ms)
    for n in 1..=6 {
      near = "#closeup [data-coupling='{n}']"
      [word] = tab.texts(css("{near} .tag")) else panic("coupling {n} hasn't just one word")
      seen.add(word)
      expect tab.attribute(css("#overview [data-coupling='{n}'] .mark"), "data-state") == word

      // This scene's couplings slide 7 mm each way.
      slide =
        numbers(tab, "{near} .pin", "transform")[0] - numbers(tab, "{near} .loop", "transform")[0]
      match word {
        "stretched" => expect slide == 7.0
        "bunched" => expect slide == -7.0
        else => expect word == "slack" and slide.abs() <= 7.0
      }
    }
  }

  expect seen.has("stretched") and seen.has("slack")
}

test "a bang is drawn as the bump passes, and then fades" {
  tab = open_page()
  wait(300ms)
  expect tab.count(css("#closeup .burst")) > 0
  expect becomes_true(5s, () => tab.count(css("#closeup .burst")) == 0)
}

test "the chosen wagon's arrow and words are in the picture, in a dip, on a hump and at an end" {
  (heights, middle, wagon) = each(
    ("700.700.700.700.350.0.350.700.700.700.700", 5000, 2),
    ("0.0.0.0.0.350.0.0.0.0.0", 5000, 2),
    ("0.350.700.700.700.700.700.700.700.700.700", 0, 1),
  )
  tab = open_page(address: "/?railway={heights}-cccc-10-{middle}-even")
  tab.type("Chosen wagon", "{wagon}")
  wait(2s)
  frame = tab.bounding_box(css("#closeup"))
  for part in [".chosen", "[data-coupling='{wagon}'] .tag", "[data-coupling='{wagon + 1}'] .tag"] {
    box = tab.bounding_box(css("#closeup {part}"))
    expect frame.y <= box.y and box.y + box.height <= frame.y + frame.height
  }
}
