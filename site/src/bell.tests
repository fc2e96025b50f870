import test_tabs { open_tab }

test "the bell can be switched off, and stays off" with test_tabs {
  tab = open_tab("/")
  expect tab.attribute("Bell", "aria-pressed") == "true"
  tab.click("Bell")
  tab.reload()
  expect tab.attribute("Bell", "aria-pressed") == "false"
}
