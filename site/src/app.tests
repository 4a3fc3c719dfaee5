import test_tabs { css, open_tab }

with test_tabs

test "the page opens on a book of samples" {
  tab = open_tab("/")
  expect tab.texts(css("[data-page='1'] .matter text"))
    == ["Crosswords in Large Print", "In type of 18 points or more"]
}
