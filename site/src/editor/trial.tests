import test_tabs { css, open_tab }

with test_tabs

test "a code is judged against the recall as it's being edited" {
  tab = open_tab("/?screen=recall")
  tab.type("Try a code", "k20 ld 2604")
  expect tab.is_visible("A code has 12 characters, and this has 9.")
  tab.type("Try a code", "k20 ld 2604?8 4")
  expect tab.texts(css("output")) == ["Ask for more"]
  expect tab.texts(css(".possibilities code")) == ["260408", "260418", "260428"]
  expect tab.texts(css(".possibilities strong")) == ["Covered", "Not covered", "Not covered"]
  expect tab.texts(css(".fit"))[..4] == ["fits", "fits", "can't tell", "doesn't fit"]
  tab.type("Batch A: Date to", "")
  tab.type("Batch A: Date to", "2026-04-28")
  expect tab.texts(css("output")) == ["Covered"]
}
