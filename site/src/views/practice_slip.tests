import test_tabs { css, open_tab }
import ../steps { enter, shown }

test "doing as the slip says adds to four families and closes two gaps" with test_tabs {
  set_time_limit(120s)
  tab = open_tab("/")
  var joined = List<Text>()
  for _ in exercises {
    enter(tab, shown(tab, ".slip samp")[0])
    joined.extend(shown(tab, ".asking h3"))
    expect shown(tab, ".asking .eyebrow")[0].starts_with("Likely")
    tab.press("alt+a")
  }

  expect joined == [
    "Robt & Ellen Smith",
    "Robt & Ellen Smith",
    "Abm & Hannah Greenwood",
    "Wm & Mary Hartley",
    "Tho & Eliz Pickles",
  ]
  expect shown(tab, ".gap-card h3") == ["v1 p9–10"] and tab.count(css(".slip")) == 0
}
