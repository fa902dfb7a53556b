// Working a page.
import test_tabs { BrowserTab, css }

// The text of each match, with a plain space after each "EGP".
pub fn on_screen(tab: BrowserTab, selector: Str) -> List<Text> {
  tab.texts(css(selector)).map(text => text.replace("\u{a0}", " "))
}
