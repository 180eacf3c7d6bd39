import test_tabs { css, open_tab }

with test_tabs

test "the first carpet shows three quarters of its magic yarn, and is level" {
  tab = open_tab("/")
  expect tab.texts(css("#lift, #tilt")) == ["324", "Level"]
}
