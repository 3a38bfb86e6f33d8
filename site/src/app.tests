import test_tabs { css, open_tab }
import ./steps { enter, shown }

with test_tabs

test "the page fits a phone, a tablet and a small laptop, and keeps the line" {
  set_time_limit(120s)
  tab = open_tab("/")
  tab.type("Entry", "Ann d W")
  for width in [360, 800, 1024] {
    tab.resize(width, 760)
    expect not tab.overflows_horizontally(css("html"))
    expect 0.0 < tab.bounding_box("Entry").y < 720.0
    expect tab.is_focused("Entry") and tab.value("Entry") == "Ann d W"
  }
}

test "no key for matches or gaps moves the cursor or changes the transcript" {
  set_time_limit(120s)
  tab = open_tab("/")
  enter(tab, "p14 1785 2may Mary  d Jno + Betty Hartly?")
  typed = shown(tab, ".entry-row")
  tab.type("Entry", "Ann d W")
  for key in "r j a k r m g o t z z z z z z z z".words() {
    tab.press("alt+{key}")
    expect tab.is_focused("Entry")
  }

  expect tab.value("Entry") == "Ann d W" and shown(tab, ".entry-row") == typed and typed.size == 54
}

test "random use doesn't break the page" {
  set_time_limit(180s)
  open_tab("/").run_random_steps(40)
}

test "saved work that can't be read is reported, and set aside" {
  tab = open_tab("/")
  tab.store(:unsent, "shelf", "junk")
  expect tab.has_text(css(".alert"), "can't be read")
  enter(tab, "Ann d Wm Holt")
  expect tab.stored(:unsent, "shelf.unread") == "junk"
}
