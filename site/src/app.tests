import test_tabs { open_tab }

test "an unknown address leads back to the recipes" with test_tabs {
  tab = open_tab("/cellar")
  tab.click("Back to the recipes")
  expect tab.is_visible("What does each plate cost?")
}
