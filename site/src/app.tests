import test_tabs { css, open_tab }

with test_tabs

test "the page opens on a served bowl" {
  tab = open_tab("/")
  expect tab.texts(css(".tally dd")) == ["48", "900", "190"]
  expect tab.name_of(css("canvas")) == "A bowl of broth with 48 circles of oil"
}
