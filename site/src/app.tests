import test_tabs { css, open_tab }

test "the page shows the machine" with test_tabs {
  tab = open_tab("/")
  expect tab.texts(css("h1")) == ["The Exact Change Pusher"]
  felt = tab.color_at(css("canvas"), 150.0, 185.0)
  expect felt.g > 2 * felt.r
}
