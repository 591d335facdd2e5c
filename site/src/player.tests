// A player for the page tests, who knows only what the page draws.
import test_tabs { BrowserTab, becomes_true, css }

// Where the turtle with this rank is drawn, as (x, height). The top one's rank is 0.
pub fn place_of(tab: BrowserTab, rank: Int) -> (F64, F64) {
  transform = tab.attribute(css(".turtle:nth-last-child({rank + 1})"), "transform") else ""
  (numbers, _) = (transform.strip_prefix("translate(") else panic("no such turtle")).cut(')')
  (x, y) = numbers.cut(' ')
  (number(x), -number(y else ""))
}

fn number(text: Str) -> F64 { text.to_float() else panic("{text} isn't a number") }

// `footing` is "firm", "shaky" or "off".
pub fn wait_for(tab: BrowserTab, footing: Str) {
  expect becomes_true(10s, () => tab.count(css(".plumb.{footing}")) == 1)
}

pub fn drop_when(tab: BrowserTab, footing: Str) {
  wait_for(tab, footing)
  tab.press("space")
}
