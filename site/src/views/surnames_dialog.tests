import test_tabs { BrowserTab, css, open_tab }
import ../rules/parishes { five_gaps }
import ../steps {
  enter, exported, is_still_mid_line, open_by_page, pages, press_with_alt, shown, start_parish,
  stop_mid_line,
}

with test_tabs

fn give(tab: BrowserTab, surnames: Str) {
  tab.press("alt+f")
  tab.type(css("dialog input"), surnames)
  tab.press("enter")
}

test "surnames narrow the pages, are saved with their parish, and search for nobody" {
  set_time_limit(180s)
  tab = open_tab("/")
  start_parish(tab, "Elm")
  tab.press("alt+v")
  enter(tab, five_gaps)
  give(tab, "Holt, Sugden")
  expect shown(tab, ".narrowed") == ["Only Holt, Sugden: 4 gaps hidden. Sugden matches no family."]
  expect pages(tab) == "v1 p1 1, v1 p2 1, v1 p3 1" and tab.is_visible("3 pages")
  expect shown(tab, ".strip .to_recheck") == ["1", "2", "3"]

  tab.press("alt+t")
  tab.reload()
  expect pages(tab) == "v1 p2 1, v1 p3 1" and tab.count(css(".searched_twice:not(i)")) == 0
  expect exported(tab).lines().count(it => it.contains(" Recheck v")) == 5
  expect tab.count(css(".all-families .band")) == 5

  press_with_alt(tab, "v p")
  tab.click("St Oswald, Cold Harrow (sample)")
  expect tab.is_visible("3 gaps") and tab.count(css(".narrowed")) == 0
  tab.press("alt+p")
  tab.click("Elm")
  expect tab.is_visible("1 gap") and shown(tab, ".gap-card h3") == ["v1 p2–3"]

  give(tab, "Hartly")
  expect tab.is_visible("4 gaps") and shown(tab, ".narrowed") == ["Only Hartly: 1 gap hidden."]
  tab.press("alt+v")
  tab.click("v1 p1, 1 gap")
  expect shown(tab, ".who") == ["Hartley Wm & Mary"]
    and shown(tab, ".looks") == ["not yet searched"]
}

test "they hold for later families and for Watch for, until none are given" {
  set_time_limit(120s)
  tab = open_by_page(five_gaps)
  give(tab, "Sugden")
  expect shown(tab, ".nothing") == ["No pages to recheck for these surnames."]
  enter(tab, "v1 p6 1780 Job s Hy Lee\n1782 Job s Hy Lee\nAnn d Wm Sugdon\np7 1790 Ann d Wm Sugdon")
  expect pages(tab) == "v1 p6 1, v1 p7 1" and tab.count(css(".waiting li")) == 1
  expect shown(tab, ".narrowed") == ["Only Sugden: 5 gaps hidden, and 1 more to watch for."]
  give(tab, "")
  expect tab.is_visible("9 pages") and tab.count(css(".waiting li")) == 2
  expect tab.count(css(".narrowed")) == 0
}

test "she can add to her surnames or give up, and is then back where she was in the line" {
  set_time_limit(120s)
  tab = open_by_page(five_gaps)
  stop_mid_line(tab)
  give(tab, "Holt")
  expect is_still_mid_line(tab)
  for key in ["alt+f", "space", "x"] { tab.press(key) }
  expect tab.value(css("dialog input")) == "Holt x"
  tab.press("escape")
  expect is_still_mid_line(tab) and shown(tab, ".narrowed") == ["Only Holt: 4 gaps hidden."]
}
