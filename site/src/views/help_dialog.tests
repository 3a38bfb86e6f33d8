import test_tabs { css, open_tab }
import ../rules/helpers { notebook_of, readings }
import ../steps { shown }

test "each example means what the help says" {
  notebook = notebook_of("Help", examples.map(it => it.0).join("\n"))
  expect readings(notebook) == [
    "John, son of Wm and Mary Hartley, baptized 3 Apr 1762",
    "Ann, daughter of Tho and Mary Hartley, baptized 17 Apr 1762",
    "Ruth, daughter of Tho and Mary Hartley, baptized 17 Apr 1762",
    "Jas, son of Wm Gr*wood, baptized May 1763",
    "Joan?, daughter of Ellen Lumb, baptized 9 Jun 1763",
    "Saml, son of Robt Clegg, baptized 3 Aug 1763",
    "Wm Holt and Mary Sugden, married 20 Jun 1762",
    "Mary, wife of Wm Holt, aged 64, buried 2 Jul 1762",
  ]
  expect notebook.transcript.entries.map(it => it.wording.place.page)
    == [14, 14, 14, 15, 15, 15, 14, 14]
  expect notebook.searches().map(it => it.summary()) == ["v1 p12–15, searched twice: any Hartley"]
}

test "F1 shows the keys, which do nothing behind it" with test_tabs {
  tab = open_tab("/")
  tab.press("f1")
  expect tab.is_visible("Reject the match")
  expect tab.is_visible("Pick the search above") and tab.has_text(css(".rules"), "its family alone")
  expect tab.is_visible("Return to where I left off")
  expect tab.has_text(css(".rules"), "the chosen page alone")
  expect tab.is_visible("move 4-6 p15 1763") and tab.has_text(css(".rules"), "move them again")
  tab.press("alt+r")
  tab.press("escape")
  expect tab.is_focused("Entry") and shown(tab, ".count") == ["1 of 3"]
}

test "a command can be run by its name" with test_tabs {
  tab = open_tab("/")
  tab.press("ctrl+k")
  tab.type(css("dialog input"), "reject")
  tab.press("enter")
  expect shown(tab, ".notice") == ["Rejected no. 53 with no. 6."] and tab.is_focused("Entry")
}

test "the closing time, which has no key, is reached by its name" with test_tabs {
  expect commands.Command.all.filter(it => it.keys.is_empty()) == [:closing_time]
  tab = open_tab("/")
  tab.press("ctrl+k")
  tab.type(css("dialog input"), "closing")
  tab.press("enter")
  expect tab.is_focused("Archive closes")
}
