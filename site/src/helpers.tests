// What the tests share.
import test_tabs { BrowserTab, css, open_blank_tab, open_tab }
import ./link
import ./railway { Railway }

// Fewer frames make a test quicker, and don't change what the train does.
pub fn open_page(address: Str = "/") -> BrowserTab {
  tab = open_tab(address)
  tab.set_frame_rate(10)
  tab
}

// Unless it's given a width, this is a phone.
pub fn open_touch_screen(address: Str = "/", width: Int = 390) -> BrowserTab {
  tab = open_blank_tab()
  tab.add_touch_screen()
  tab.resize(width, 800)
  tab.set_frame_rate(10)
  tab.visit(address)
  tab
}

// All the numbers in an attribute, such as a transform or a path.
pub fn numbers(tab: BrowserTab, selector: Str, attribute: Str) -> List<F64> {
  text = tab.attribute(css(selector), attribute) else panic("there's no such attribute")
  text.replace("(", " ").replace(")", " ").split(' ').list().filter_map(word => word.to_float())
}

// The track is level, and has 20 empties and then 20 coal wagons. Wagon 20 is chosen, and is in the
// middle of the line.
pub fn open_heavy_tail_at_rest() -> BrowserTab {
  tab = open_page()
  tab.click("Heavy tail")
  tab.click("Reset")
  tab
}

// How far across the whole line's picture a vehicle is drawn. A millimeter is 0.1156 units.
pub fn place(tab: BrowserTab, vehicle: Int) -> F64 {
  numbers(tab, "#overview [data-vehicle='{vehicle}']", "transform")[0]
}

// The outline that the chart's key shows beside this word.
pub fn outline_in_key(tab: BrowserTab, word: Str) -> Text {
  row = tab.texts(css(".tally li")).find_where(text => text.ends_with(" {word}"))
    else panic("the key hasn't got {word}")
  tab.attribute(css(".tally li:nth-child({row + 1}) .mark"), "d")
    else panic("{word} has no outline")
}

// Coal wagons on the level, with room to run ahead. `coal_railway` has them without a page.
pub fn open_coal_train(wagons: Int = 30) -> BrowserTab {
  open_page(address: "/?railway=0.0.0.0.0.0.0.0.0.0.0-{"c".repeat(wagons)}-14-7500-even")
}

pub fn set_lever(tab: BrowserTab, setting: Str) {
  tab.click(css("[aria-labelledby=brake] button", text: setting))
}

pub fn uncouple(tab: BrowserTab, wagon: Int) {
  tab.type("Chosen wagon", "{wagon}")
  tab.click("Uncouple")
}

// What the caption says of the couplings that are undone.
pub fn news(tab: BrowserTab) -> List<Text> { tab.texts(css(".caption b")) }

pub fn parted_tally(tab: BrowserTab) -> Text { tab.texts(css(".tally li"))[3] }

// Where the throttle is, and then the brake lever.
pub fn settings(tab: BrowserTab) -> List<Text> { tab.texts(css(".segmented [aria-pressed=true]")) }

// In millimeters. The posts are numbered from 1, as on the page.
pub fn post_height(tab: BrowserTab, post: Int) -> Int {
  text = tab.attribute("Height of post {post}", "aria-valuenow") else panic("it has no height")
  text.to_int() else panic("{text} isn't a whole number")
}

pub fn tile(number: Int) -> Text { css(".tiles :nth-child({number})") }

// The numbers on the tiles that show a set handbrake.
pub fn framed(tab: BrowserTab) -> List<Text> { tab.texts(css(".tiles .handbraked")) }

pub fn loads_in_address(tab: BrowserTab) -> Text { tab.address().split('-').list()[1] }

// The vehicles that the whole line marks as braked.
pub fn wedged(tab: BrowserTab) -> List<Int> {
  List
    .filled_by(tab.count(css("#overview .vehicle")), number => number)
    .filter(number => tab.count(css("#overview [data-vehicle='{number}'] .wedge")) == 1)
}

pub fn span(first: Int, last: Int) -> List<Int> { List.filled_by(last - first + 1, n => first + n) }

// How many milliseconds the page's railway has run, until its first sheet scrolls away.
pub fn time_on(tab: BrowserTab) -> Int {
  (-numbers(tab, ".paper g:first-child", "transform")[0]).to_int_clamped()
}

pub fn railway_at(code: Str) -> Railway {
  Railway(link.parse(code) else panic("{code} isn't a link"))
}

pub fn coal_railway(wagons: Int = 30, middle: Int = 7500, play: Int = 14) -> Railway {
  railway_at("0.0.0.0.0.0.0.0.0.0.0-{"c".repeat(wagons)}-{play}-{middle}-even")
}

// The numbers of the vehicles whose brakes are on.
pub fn braked(railway: Railway) -> List<Int> {
  brakes = railway.brakes()
  span(0, brakes.size - 1).filter(n => brakes[n] != :off)
}

// Ten coal wagons hang on a hill from the handbrakes of the last two.
pub const hanging_train = "0.0.0.100.400.700.1000.1000.1000.1000.1000-ccccccccCC-10-4500-even"

// On the same hill, they lean on the handbrakes of the first two.
pub const leaning_train = "0.0.0.100.400.700.1000.1000.1000.1000.1000-CCcccccccc-10-4500-even"
