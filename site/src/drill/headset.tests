import test_tabs { BrowserTab, css, wait }
import ../steps { answer_rightly, next_call, play_until, right_answer, sign_in }

with test_tabs

fn shown(tab: BrowserTab) -> Text { tab.texts(css(".standing, .next-step")).join(": ") }

test "an agent who answers every call rightly is told that they're ready" {
  tab = sign_in("Ada")
  expect shown(tab) == "Not started: 35 checks to go."
  answer_rightly(tab, 2)
  expect shown(tab) == "In training: 33 checks to go."
  expect tab.count(css(".pip-passed")) == 2 and tab.count(css(".pip-untried")) == 33
  answer_rightly(tab, 38)
  expect shown(tab) == "Ready: Ready for the phones."
}

test "clearing one recalled product takes a ready agent off the phones, for the calls and the hour" {
  tab = sign_in("Ada")
  answer_rightly(tab, 40)
  _ = play_until(tab, "Covered")
  tab.click("Not covered")
  expect shown(tab)
    == "On hold: Cleared a recalled product. The hold lifts after 20 more calls and 60 minutes."
  expect tab.count(css(".pip-missed")) == 1
  tab.reload()
  answer_rightly(tab, 20)
  wait(59m)
  expect shown(tab) == "On hold: Cleared a recalled product. The hold lifts after 1 minute."
  wait(1m)
  expect shown(tab) == "Ready: Ready for the phones."
}

test "an agent who asks about every smudge is given practice on smudges" {
  tab = sign_in("Ada")
  expect tab.count(css(".focus")) == 0
  for _ in 0..45 {
    tab.click(if tab.count(css(".smudge")) > 0 { "Ask for more" } else { right_answer(tab) })
    next_call(tab)
  }

  expect tab.texts(css(".focus")) == ["Extra practice: Smudges"]
  expect tab.texts(css(".standing")) == ["In training"]
}

test "an agent who has made up for three slips is told that they still need a steady run" {
  tab = sign_in("Ada")
  answer_rightly(tab, 40)
  for _ in 0..3 {
    tab.click(if right_answer(tab) == "Covered" { "Ask for more" } else { "Covered" })
    next_call(tab)
  }

  while tab.count(css(".pip-passed")) < 35 { answer_rightly(tab, 1) }
  expect shown(tab) == "In training: Needs 18 of the last 20 calls right, and has 17."
}
