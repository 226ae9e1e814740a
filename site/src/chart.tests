import test_tabs { css, wait }
import ./helpers { numbers, open_page }

with test_tabs

test "the tally counts every coupling once, as the whole line marks it" {
  tab = open_page()
  for _ in 0..5 {
    wait(300ms)
    counts = State.all.map(state => tab.count(css("#overview .mark[data-state={state.name}]")))
    expect counts.sum() == 52
    expect tab.texts(css(".tally li"))
      == ["{counts[0]} stretched", "{counts[1]} slack", "{counts[2]} bunched", "0 parted"]
  }
}

// The engine (160 g) meets a coal wagon (200 g) at 0.6 m/s, through a spring of 500 N/m. The peak
// is 0.6 * sqrt(500 * 0.0889), or 4.0 N, and damping takes a little off. It bites after 8 ms, and
// is over 3 N from about 19 ms to 38, which touches the first two samples.
test "the first jolt is drawn in the first row, in the darkest ink, and is the hardest pull" {
  tab = open_page()
  wait(800ms)
  darkest = numbers(tab, ".paper g:first-child [data-state=stretched][data-shade='4']", "d")
  expect darkest[..3] == [0.0, 1.0, 40.0]
  expect tab.texts(css("#hardest")) == ["Hardest pull: 3.9 N (parts above 6.0 N)"]
  expect tab.attribute(css(".paper"), "viewBox") == "-8000 0.5 8000 52"
}

test "the paper scrolls left by a second each second" {
  tab = open_page()
  wait(1s)
  before = numbers(tab, ".paper g:first-child", "transform")[0]
  wait(2s)
  expect (before - numbers(tab, ".paper g:first-child", "transform")[0]).is_near(2000.0, 1.0)
}
