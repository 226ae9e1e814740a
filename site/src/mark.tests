import codec
import test_tabs { BoundingBox, css, wait }
import ./helpers { open_page, outline_in_key }

const style_sheet: [u8] = embed "../style.css"
const mark_styles: [u8] = embed "mark.css"

test "the key has a different outline for each state, and the guide has the same four"
    with test_tabs {
  tab = open_page()
  words: List<Text> = ["stretched", "slack", "bunched", "parted"]
  outlines = words.map(word => outline_in_key(tab, word))
  expect Set.of(outlines).size == 4
  expect tab.texts(css(".states dt")) == words
  for row, gist in ["only pull", "No force", "only push", "uncoupled, or pulled too hard"] {
    expect tab.has_text(css(".states div:nth-child({row + 1}) dd"), gist)
  }

  for row, shown in outlines {
    expect tab.attribute(css(".states div:nth-child({row + 1}) .mark"), "d") == shown
  }
}

test "a braked vehicle's mark is unlike any coupling's" with test_tabs {
  tab = open_page()
  tab.press("b")
  wedge = tab.attribute(css("#overview .wedge"), "d") else panic("the engine isn't marked")
  expect State.all.all(state => outline_in_key(tab, state.name) != wedge)

  // It's under its vehicle, and they're above.
  tab.click("Heavy tail")
  tab.press("b")
  box = tab.bounding_box(css("#overview .wedge"))
  expect box.width > 6.0 and box.height > 6.0
  expect tab.bounding_boxes(css("#overview .mark")).all(it => it.y + it.height < box.y)
}

// Names a mark by the room that it takes up on the screen.
fn look_of(box: BoundingBox) -> Text {
  if box.width > 1.25 * box.height { return "wide" }
  if box.height > 1.25 * box.width { return "tall" }
  if box.width > 7.5 { "large" } else if box.width > 4.0 { "small" } else { "too small to see" }
}

test "on the whole line, stretched is wide, slack is small, bunched is tall and parted is large"
    with test_tabs {
  tab = open_page()
  tab.click("There and back")
  tab.click("Reset")
  tab.type("Chosen wagon", "18")
  tab.click("Nudge left")
  tab.type("Chosen wagon", "0")
  tab.click("Snatch")

  var seen = Set<Text>()
  for _ in 0..8 {
    wait(100ms)
    looks = tab.bounding_boxes(css("#overview .mark")).map(look_of)
    counts = ["wide", "small", "tall", "large"].map(look => looks.count(it => it == look))
    expect counts.sum() == 36 and tab.texts(css(".tally b")) == counts.map(count => "{count}")
    for look in looks { seen.add(look) }
  }

  expect seen.size == 4
}

data Color { red: Int, green: Int, blue: Int }

// A page test can't ask what color something is, so this reads the style sheet.
fn color_of(state: State) -> Color {
  (_, some(rest)) = style_sheet.cut_bytes("[data-state=\"{state.name}\"] \{ --state: #")
    else panic("{state.name} has no color")
  parts = codec.from_hex(rest[..6]) else panic("{state.name}'s color isn't in hex")
  Color { red: parts[0], green: parts[1], blue: parts[2] }
}

expect mark_styles.contains(".mark \{ fill: var(--state); stroke: var(--state);")

test "a pull is red, a push is blue, and no two states' colors are alike" {
  (pull, push) = (color_of(:stretched), color_of(:bunched))
  expect pull.red > 2 * max(pull.green, pull.blue) and push.blue > 50 + max(push.red, push.green)
  for one in State.all {
    for other in State.all {
      (a, b) = (color_of(one), color_of(other))
      apart = (a.red - b.red).abs() + (a.green - b.green).abs() + (a.blue - b.blue).abs()
      expect one == other or apart > 150
    }
  }
}
