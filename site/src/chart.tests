import test_tabs { css, wait }
import ./helpers { numbers, open_coal_train, open_heavy_tail_at_rest, open_page, set_lever }

with test_tabs

test "the tally counts every coupling once, as the whole line marks it" {
  tab = open_page()
  for _ in 0..5 {
    wait(300ms)
    counts = State.all.map(state => tab.count(css("#overview .mark[data-state={state.name}]")))
    expect counts.sum() == 52
    expect tab.texts(css(".tally li"))
      == ["{counts[0]} stretched", "{counts[1]} slack", "{counts[2]} bunched", "0 parted"]
  }
}

// The engine (160 g) meets an oil wagon (160 g) at 0.6 m/s, through a spring of 500 N/m. The peak
// is 0.6 * sqrt(500 * 0.08), or 3.8 N, and damping takes a little off. It bites after 10 ms, and is
// over 3 N from about 22 ms to 38, which is within the second sample.
test "the first jolt is drawn in the first row, in the darkest ink, and is the hardest pull" {
  tab = open_page()
  tab.click("There and back")
  wait(800ms)
  darkest = numbers(tab, ".paper g:first-child [data-state=stretched][data-shade='4']", "d")
  expect darkest[..3] == [20.0, 1.0, 40.0]
  expect tab.texts(css("#hardest")) == ["Hardest pull: 3.7 N (parts above 6.0 N)"]
  expect tab.attribute(css(".paper"), "viewBox") == "-8000 0.5 8000 36"
}

// This is the same jolt, the other way.
test "a nudge into the train is the hardest push, until Reset" {
  tab = open_page(address: "/?railway=0.0.0.0.0.0.0.0.0.0.0-o-12-5000-even")
  tab.type("Chosen wagon", "0")
  tab.click("Nudge right")
  wait(800ms)
  expect tab.texts(css("#hardest-push")) == ["Hardest push: 3.7 N"]
  expect tab.texts(css("#hardest b")) != ["3.7 N"]
  tab.click("Reset")
  expect tab.texts(css("#hardest-push")) == ["Hardest push: 0.0 N"]
}

// The air reaches wagons 1 and 3 after 50 and 150 ms, which are in the samples from 40 and 140.
test "each wagon's row has a line from when its brake came on, and the key says so" {
  tab = open_coal_train(wagons: 3)
  tab.click("Pause")
  tab.type("Chosen wagon", "2")
  tab.click("Handbrake")
  tab.click("Reset")
  set_lever(tab, "Train")
  tab.click("Play")
  wait(800ms)
  expect numbers(tab, ".paper g:first-child .braking", "d")
    == [0.0, 2.0, 500.0, 40.0, 1.0, 500.0, 140.0, 3.0, 500.0]
  expect tab.texts(css("#braking-key")) == ["wagon braked"]
}

test "a parted wagon's brake shows over the solid ink of its row" {
  tab = open_coal_train(wagons: 3)
  tab.click("Snatch")
  wait(800ms)
  expect numbers(tab, ".paper g:first-child [data-state=parted] ~ .braking", "d")[1] == 3.0
}

test "the paper scrolls left by a second each second" {
  tab = open_page()
  wait(1s)
  before = numbers(tab, ".paper g:first-child", "transform")[0]
  wait(2s)
  expect (before - numbers(tab, ".paper g:first-child", "transform")[0]).is_near(2000.0, 1.0)
}

// The plot is 728 by 172, so a second is 91 across, and each of 40 rows is 4.3 high.
test "the labels and the loads line up with the paper" {
  tab = open_heavy_tail_at_rest()
  expect tab.attribute(css(".paper"), "width") == "728"
  for (label, x) in [("now", "728"), ("2 s ago", "546"), ("8 s ago", "0")] {
    expect tab.attribute(css("#chart .time", text: label), "x") == x
  }

  // A label's baseline is 4 below the middle of its row.
  baseline = tab.attribute(css("#chart .place", text: "20"), "y") else ""
  expect (baseline.to_float() else 0.0).is_near(19.5 * 4.3 + 4.0, 0.01)
  expect tab.count(css("#chart .load")) == 40
  first_coal = "#chart [data-body=empty] + [data-body=coal]"
  expect numbers(tab, first_coal, "y")[0].is_near(20.0 * 4.3, 0.01)
}
