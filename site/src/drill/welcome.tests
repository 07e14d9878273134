import test_tabs { css, open_tab, wait }
import ../steps { sign_in }

with test_tabs

test "the first screen shows two codes that differ in one character, and needs a name" {
  tab = open_tab("/")
  expect tab.texts(css(".twins strong")) == ["Covered", "Not covered"]
  expect tab.count(css(".twins mark")) == 2
  tab.type("Your name", "  ")
  expect tab.is_disabled("Start taking calls")
}

test "an agent is remembered, however their name is typed" {
  tab = sign_in(" Zoë ")
  tab.reload()
  expect tab.texts(css("h1")) == ["Zoë"]
  tab.click("Switch agent")
  tab.type("Your name", "ZOË")
  tab.press("enter")
  tab.click("Switch agent")
  expect tab.count(css(".returning button")) == 1
  tab.click("Carry on as Zoë")
  expect tab.texts(css("h1")) == ["Zoë"]
}

test "a supervisor is shown the way to the editor" {
  tab = open_tab("/")
  tab.click("Set up your own recall")
  expect tab.is_visible("Set up the recall")
}

// At this size, the answers are drawn where the button was.
test "a double click on signing in doesn't answer the first call" {
  set_time_limit(120s)
  tab = open_tab("/")
  tab.resize(800, 1000)
  tab.type("Your name", "Ada")
  button = tab.bounding_box("Start taking calls")
  tab.point_at("Start taking calls", 20.0, button.height - 5.0)
  for _ in 0..2 {
    tab.pointer_down()
    tab.pointer_up()
    wait(150ms)
  }

  expect tab.name_of(css("#call")) == "Call 1" and tab.count(css(".debrief")) == 0
}
