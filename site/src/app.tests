import test_tabs { css, open_tab }
import ./steps { code_on_label, next_call, rows, sign_in, start_as, status, tried }

with test_tabs

test "the README's example runs as it's shown" {
  tab = open_tab("/")
  tab.click("Recall")
  expect ["K20-LD-260417-1", "K20-LD-260418-1", "K20-LD-26041?-1"].map(code => tried(tab, code))
    == ["Covered", "Not covered", "Ask for more"]
  tab.type("Product", "Our kettle")
  tab.click("Save recall")
  expect tab.is_visible("Saved. The drill has 35 checks.")

  tab.click("Drill")
  start_as(tab, "Ann")
  for (code, answer, headline) in [
    ("K26-LD-260417-1", "Covered", "Right. That one is recalled."),
    ("K28-GZ-260624-1", "Covered", "Right. That one is recalled."),
    ("K28-LZ-??????-3", "Ask for more", "Right. It could go either way."),
    ("K28-GZ-260609-5", "Not covered", "You cleared a recalled product."),
  ] {
    expect code_on_label(tab) == code
    tab.click(answer)
    expect tab.texts(css(".debrief h2")) == [headline]
    next_call(tab)
  }

  expect tab.has_text(css(".next-step"), "The hold lifts after 20 more calls and 60 minutes.")

  tab.click("Team")
  expect status(tab) == "On hold" and tab.texts(css(".checks")) == ["3 of 35"]
  tab.click("Ann")
  expect tab.texts(css(".mistakes code")) == ["K28-GZ-260609-5"]
  tab.click("Close")
  expect rows(tab) == ["Ann,On hold,3,35,4"]
}

test "every screen fits a phone" {
  set_time_limit(120s)
  tab = sign_in("Maximiliana Featherstonehaugh-Wolfeschle")
  tab.resize(360, 740)
  tab.click("Not covered")
  for link in ["Drill", "Team", "Recall"] {
    tab.click(link)
    expect not tab.overflows_horizontally(css("html"))
  }
}

test "an address that names no screen opens the drill" {
  expect open_tab("/?screen=nonsense&agent=nobody").is_visible("Your name")
}

test "clicking and typing at random breaks nothing" {
  set_time_limit(120s)
  tab = sign_in("Ada")
  tab.click(each("Drill", "Team", "Recall"))
  tab.run_random_steps(60)
}
