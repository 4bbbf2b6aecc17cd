import test_tabs { css, open_tab }

test "the box names both halves of an episode" with test_tabs {
  expect open_tab("/").texts(css(".caption")) == ["Bell", "Treat"]
}
