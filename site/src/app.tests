import test_tabs { css, open_tab }

with test_tabs

test "the first visit shows the sample, with its rooms numbered" {
  tab = open_tab("/")
  expect tab.texts(css(".room-number")).join(" ") == "1 2 3 4 5 6 7 8 9 10"
  expect tab.count(css("[data-cell=E23] .locked.lock-gold")) == 1
}
