import test_tabs { css, open_tab }

test "the page has its title" with test_tabs {
  tab = open_tab("/")
  expect tab.texts(css("h1")) == ["Billiards in Any Oval"]
  expect tab.title() == "Billiards in Any Oval"
}
