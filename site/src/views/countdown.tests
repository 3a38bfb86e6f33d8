import test_tabs { css, open_blank_tab, wait }
import time
import ../steps { shown }

test "the countdown goes by the local clock, and turns urgent near the end" with test_tabs {
  tab = open_blank_tab()
  tab.set_time_zone("Asia/Tokyo")
  tab.visit("/")
  soon = time.time_of_day(Clock.now() + 9h + 17m)
  tab.type("Archive closes", "{soon}"[..5])
  tab.press("enter")
  expect shown(tab, "[role=timer]") == ["17 min left"] and tab.count(css(".urgent")) == 0
  wait(2m + 10s)
  expect shown(tab, ".urgent") == ["15 min left"] and tab.is_focused("Entry")
  wait(15m)
  expect shown(tab, "[role=timer]") == ["Closed"]
}
