// Steps that the page tests share.
import json
import test_tabs { BrowserTab, css, open_tab }
import ./rules/helpers { notebook_of }
import ./rules/shelf { Shelf }

pub fn enter(tab: BrowserTab, lines: Str) {
  for text in lines.lines() {
    tab.type("Entry", text)
    tab.press("enter")
  }
}

pub fn shown(tab: BrowserTab, selector: Str) -> List<Text> { tab.texts(css(selector)) }

// Whether all of the element is within the box that scrolls it, and on the screen.
pub fn is_in_sight(tab: BrowserTab, selector: Str, box: Str) -> Bool {
  (inner, outer) = (tab.bounding_box(css(selector)), tab.bounding_box(css(box)))
  outer.y - 1.0 <= inner.y and inner.y + inner.height <= min(outer.y + outer.height + 1.0, 768.0)
}

pub fn hold_with_alt(tab: BrowserTab, key: Str) {
  tab.key_down("alt")
  tab.key_down(key)
  tab.key_repeat(key)
  tab.key_up(key)
  tab.key_up("alt")
}

pub fn start_parish(tab: BrowserTab, name: Str) {
  tab.press("alt+p")
  tab.type("Name of a new parish", name)
  tab.press("enter")
}

// Puts a parish with just these lines in the sample's place, which is quicker than typing them.
pub fn load(tab: BrowserTab, lines: Str) {
  tab.store(:unsent, "shelf", json.encode(Shelf(notebook_of("Test", lines))))
}

pub fn press_with_alt(tab: BrowserTab, keys: Str) {
  for key in keys.words() { tab.press("alt+{key}") }
}

pub fn exported(tab: BrowserTab) -> Text {
  for key in ["alt+w", "enter", "escape"] { tab.press(key) }
  tab.downloads().last()?.text() else panic("nothing was downloaded")
}

// Leaves a line half typed, with the caret after "Wm".
pub fn stop_mid_line(tab: BrowserTab) {
  tab.type("Entry", "Ann d Wm Holt")
  for _ in " Holt".chars { tab.press("left") }
}

// Whether that line and its caret are as they were. Only typing shows where a caret is, so this
// types a letter and takes it back.
pub fn is_still_mid_line(tab: BrowserTab) -> Bool {
  tab.press("x")
  probed = tab.value("Entry")
  tab.press("backspace")
  probed == "Ann d Wmx Holt"
}

// A tab in which she has started a new parish, and typed these lines.
pub fn open_new_parish(lines: Str) -> BrowserTab {
  tab = open_tab("/")
  start_parish(tab, "Elm")
  enter(tab, lines)
  tab
}

// A laptop's tab that has these lines, and is rechecking by page.
pub fn open_by_page(lines: Str) -> BrowserTab {
  tab = open_tab("/")
  tab.resize(1366, 768)
  load(tab, lines)
  tab.press("alt+v")
  tab
}

// Each page in the list, with its number of gaps.
pub fn pages(tab: BrowserTab) -> Text { shown(tab, ".stop").join(", ") }

pub fn chosen_page(tab: BrowserTab) -> Text { shown(tab, ".chosen-page h3").join("") }

// Where the entry line is.
pub fn place(tab: BrowserTab) -> Text { shown(tab, ".position li").join(", ") }
