import test_tabs { css, open_tab, wait }
import ../steps { answer_rightly, code_on_label, next_call, play_until, sign_in, start_as }

with test_tabs

test "each kind of mistake is named, and the right answer is shown" {
  tab = sign_in("Ada")
  for (expected, given, headline) in [
    ("Covered", "Not covered", "You cleared a recalled product."),
    ("Covered", "Ask for more", "You already had enough to answer."),
    ("Not covered", "Covered", "That was a false alarm."),
    ("Ask for more", "Covered", "That was a guess."),
    ("Ask for more", "Not covered", "You guessed, and cleared a recalled product."),
  ] {
    _ = play_until(tab, expected)
    tab.click(given)
    expect tab.texts(css(".debrief h2")) == [headline]
    expect tab.name_of(css(".expected")) == expected and tab.name_of(css(".mistaken")) == given
    next_call(tab)
  }
}

test "reloading doesn't get rid of a call, or take back an answer" {
  tab = sign_in("Ada")
  answer_rightly(tab, 2)
  code = code_on_label(tab)
  tab.reload()
  expect code_on_label(tab) == code
  tab.click("Covered")
  tab.reload()
  expect tab.name_of(css("#call")) == "Call 4"
}

test "the keys answer a call once, and not while it rings or while they're held down" {
  tab = sign_in("Ada")
  tab.press("3")
  tab.press("1")
  expect tab.is_focused("Next call")
  tab.press("enter")
  tab.key_down("2")
  wait(1s)
  tab.key_repeat("2")
  expect tab.name_of(css("#call")) == "Call 2" and tab.is_enabled("Covered")
}

test "a second tab can't have another go at the same call" {
  first = sign_in("Ada")
  second = open_tab("/")
  second.click("Carry on as Ada")
  first.click("Covered")
  wait(1s)
  expect second.name_of(css("#call")) == "Call 2"
}

test "the next agent doesn't inherit the last one's call" {
  tab = sign_in("Ada")
  tab.click("Covered")
  tab.click("Switch agent")
  start_as(tab, "Ben")
  expect tab.is_enabled("Covered") and tab.count(css(".debrief, .fit")) == 0
}

test "a caller doesn't say what their label hides" {
  tab = sign_in("Ada")
  _ = play_until(tab, "Ask for more")
  is_torn = tab.count(css(".torn")) == 1
  expect tab.has_text(css("blockquote em"), if is_torn { "then a gap" } else { "something" })
}

test "however an agent brings up a call, it can't be answered until it has rung" {
  tab = sign_in("Ada")
  way_in = each("Next call", "Carry on as Ada", "Start taking calls")
  tab.click(if way_in == "Next call" { "Covered" } else { "Switch agent" })
  if way_in == "Start taking calls" { tab.type("Your name", "Ben") }
  tab.click(way_in)
  wait(400ms)
  tab.press("2")
  expect tab.is_disabled("Not covered") and tab.count(css(".debrief")) == 0
  wait(200ms)
  expect tab.is_enabled("Not covered") and tab.is_focused(css("#call"))
}

// A call follows from the agent's record, so a change here would change the call that's waiting for
// everyone who has one saved.
test "a careful Ann always gets the same calls on the kettles, and is ready after 45" {
  set_time_limit(120s)
  tab = sign_in("Ann")
  var codes = List<Text>()
  for _ in 0..45 {
    codes.push(code_on_label(tab))
    answer_rightly(tab, 1)
  }

  expect codes[..5] == [
    "K26-LD-260417-1", "K28-GZ-260624-1", "K28-LZ-??????-3", "K28-GZ-260609-5", "K20-LD-260?09-1",
  ]
  expect codes[44] == "K28-LZ-260531-5"
  tab.click("Team")
  expect tab.texts(css(".standing, .checks")) == ["Ready", "35 of 35"]
}
