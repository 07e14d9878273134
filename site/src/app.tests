import test_tabs { css, open_tab }
import ./steps { sign_in }

with test_tabs

test "every screen fits a phone" {
  set_time_limit(120s)
  tab = sign_in("Maximiliana Featherstonehaugh-Wolfeschle")
  tab.resize(360, 740)
  tab.click("Not covered")
  for link in ["Drill", "Team", "Recall"] {
    tab.click(link)
    expect not tab.overflows_horizontally(css("html"))
  }
}

test "an address that names no screen opens the drill" {
  expect open_tab("/?screen=nonsense&agent=nobody").is_visible("Your name")
}

test "clicking and typing at random breaks nothing" {
  set_time_limit(120s)
  tab = sign_in("Ada")
  tab.click(each("Drill", "Team", "Recall"))
  tab.run_random_steps(60)
}
