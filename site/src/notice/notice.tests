import test_tabs { css, open_tab }

with test_tabs

test "the notice gives the code's shape, each batch, and all that was made" {
  tab = open_tab("/")
  expect tab.texts(css(".anatomy code")) == ["XXX", "XX", "YYMMDD", "#"]
  expect tab.texts(css(".batch dd > span")) == [
    "K20 Classic", "K26 Glass", "LD Leeds", "9 Mar 2026 to 17 Apr 2026", "5 to 6",
    "K28 Glass Pro", "LZ Linz", "GZ Graz", "1 Jun 2026 to 24 Jun 2026",
  ]
  expect tab.texts(css(".exception h4")) == ["Exception A1: but not if"]
  expect tab.texts(css(".notice footer dd > span")).last_items(3)
    == ["GZ Graz", "5 Jan 2026 to 30 Oct 2026", "1 to 6"]
}
