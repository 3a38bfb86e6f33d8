import test_tabs { open_tab }
import ../steps { enter }

test "the export is downloaded and copied by keys alone, and typing then goes on" with test_tabs {
  tab = open_tab("/")
  enter(tab, "Ann  d Wm H_lt?\nnil p1-13 any Abbot")
  tab.type("Entry", "Jas s W")
  for key in ["alt+w", "enter", "tab", "enter", "escape"] { tab.press(key) }

  [file] = tab.downloads() else panic("there isn't one download")
  expect file.name == "st-oswald-cold-harrow-transcript.txt" and tab.copied() == file.text()
  expect file.text().contains("[no. 54, v1 p13, 1782 baptism] Ann  d Wm H_lt?\n")
  expect file.text().contains("All of v1 p6–9 has been searched twice.")
  expect file.text().ends_with("v1 p1–13, searched once: any Abbot\n")
  expect tab.is_focused("Entry") and tab.value("Entry") == "Jas s W"
}
