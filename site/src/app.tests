import test_tabs { css, open_tab, wait }

test "the scene is traced" with test_tabs {
  tab = open_tab("/")
  wait(1s)
  expect tab.count(css("canvas")) == 7
}
