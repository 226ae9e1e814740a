// What the page tests share.
import test_tabs { BrowserTab, css, open_tab }

// Fewer frames make a test quicker, and don't change what the train does.
pub fn open_page(address: Str = "/") -> BrowserTab {
  tab = open_tab(address)
  tab.set_frame_rate(10)
  tab
}

// All the numbers in an attribute, such as a transform or a path.
pub fn numbers(tab: BrowserTab, selector: Str, attribute: Str) -> List<F64> {
  text = tab.attribute(css(selector), attribute) else panic("there's no such attribute")
  text.replace("(", " ").replace(")", " ").split(' ').list().filter_map(word => word.to_float())
}
