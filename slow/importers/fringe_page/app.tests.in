import test_tabs { css, open_tab }

test "the brightness follows the leg" with test_tabs {
  tab = open_tab("/")
  expect tab.texts(css("h1")) == ["1"]
  tab.click("Lengthen")
  expect tab.texts(css("h1")) == ["0.75"]
}
