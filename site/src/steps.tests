// Steps that the page tests share.
import test_tabs { BrowserTab, css }

pub fn enter(tab: BrowserTab, lines: Str) {
  for text in lines.lines() {
    tab.type("Entry", text)
    tab.press("enter")
  }
}

pub fn shown(tab: BrowserTab, selector: Str) -> List<Text> { tab.texts(css(selector)) }

pub fn hold_with_alt(tab: BrowserTab, key: Str) {
  tab.key_down("alt")
  tab.key_down(key)
  tab.key_repeat(key)
  tab.key_up(key)
  tab.key_up("alt")
}

pub fn start_parish(tab: BrowserTab, name: Str) {
  tab.press("alt+p")
  tab.type("Name of a new parish", name)
  tab.press("enter")
}
