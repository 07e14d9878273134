import test_tabs { css }
import ../steps { code_on_label, next_call, play_until, sign_in }

with test_tabs

test "a record has the latest mistakes first, and the state of every check" {
  tab = sign_in("Ada & Co")
  _ = play_until(tab, "Not covered")
  first = code_on_label(tab)
  tab.click("Covered")
  next_call(tab)
  _ = play_until(tab, "Covered")
  second = code_on_label(tab)
  tab.click("Not covered")
  passed = tab.count(css(".meter .pip-passed"))

  tab.click("Team")
  tab.click("Ada & Co")
  expect tab.texts(css(".mistakes code")) == [second, first]
  expect tab.texts(css(".cleared > span")) == ["Said “Not covered”. It was “Covered”."]
  expect tab.count(css(".edges .check")) == 35 and tab.count(css(".edges .pip-passed")) == passed
  expect tab.texts(css(".edges .check")).has("Covered (missed)")
  tab.back()
  expect tab.count(css("dialog")) == 0
}

test "leaving the team and coming back doesn't lift a hold" {
  tab = sign_in("Ada")
  _ = play_until(tab, "Covered")
  tab.click("Not covered")
  tab.click("Team")
  tab.click("Ada")
  tab.click("Take off the team")
  expect tab.is_visible("Add a sample team")
  tab.click("Drill")
  tab.type("Your name", "ADA")
  tab.click("Start taking calls")
  expect tab.texts(css(".standing")) == ["On hold"]
}

test "taking someone off the team can be undone" {
  tab = sign_in("Ada")
  tab.click("Team")
  tab.click("Ada")
  tab.click("Take off the team")
  tab.click("Undo")
  expect tab.texts(css(".agent b")) == ["Ada"] and tab.count(css("dialog")) == 0
}
