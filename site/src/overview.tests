import test_tabs { css, wait }
import ./helpers { numbers, open_page, place }

with test_tabs

test "the whole train is drawn in order, with one mark between each two vehicles" {
  tab = open_page()
  wait(500ms)
  expect tab.count(css("#overview .vehicle")) == 53 and tab.count(css("#overview .mark")) == 52
  places = List.filled_by(53, n => place(tab, n))
  for n in 1..=52 {
    expect places[n - 1]
      < numbers(tab, "#overview [data-coupling='{n}']", "transform")[0]
      < places[n]
  }
}
