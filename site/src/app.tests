import test_tabs { css, open_tab }

with test_tabs

test "the first map shows its villages" {
  tab = open_tab("/")
  expect tab.texts(css("h2")) == ["Once Around"]
  expect tab.texts(css(".name")) == ["Millbrook", "St Agnes", "Pippin", "Merry End"]
}
