import test_tabs { css, open_tab }

with test_tabs

test "a round opens with four pucks on the table, which the address can choose" {
  tab = open_tab("/?seed=7")
  words = tab.texts(css("#table .puck"))
  expect words.size == 4
  tab.reload()
  expect tab.texts(css("#table .puck")) == words
  tab.visit("/?seed=8")
  expect tab.texts(css("#table .puck")) != words
}
