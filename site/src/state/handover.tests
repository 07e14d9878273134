import test_tabs { BrowserTab, TestFile, css, open_blank_tab, open_tab, wait }
import ../steps { answer_rightly, play_until, sign_in, start_as }

with test_tabs

fn downloaded(tab: BrowserTab, button: Str) -> TestFile {
  before = tab.downloads().size
  tab.click(button)
  if tab.downloads().size == before { wait(2s) }  // A browser paces its downloads.
  tab.downloads()[before]
}

fn contents(file: TestFile) -> List<(Text, Bool, Int)> {
  everyone = results.read(file.text()) else panic("that isn't a file of results")
  everyone.map(agent => (agent.name, agent.is_on_team, agent.attempts.size))
}

test "an agent hands in just their own results, and Team has everyone's, on the team or off it" {
  tab = open_blank_tab()
  tab.set_time_zone("Asia/Kolkata")
  tab.visit("/")
  start_as(tab, "Bo")
  answer_rightly(tab, 1)
  tab.click("Switch agent")
  start_as(tab, "Ann")
  answer_rightly(tab, 2)
  own = downloaded(tab, "Hand in my results")
  expect own.name == "results-Ann-2027-03-01-1430.json" and contents(own) == [("Ann", true, 2)]

  for step in ["Team", "Bo", "Take off the team", "Ann", "Take off the team", "Drill"] {
    tab.click(step)
  }

  start_as(tab, "Ann")
  wait(5m)
  tab.click("Team")
  all = downloaded(tab, "Download results")
  expect all.name == "results-team-2027-03-01-1435.json"
  expect contents(all) == [("Ann", true, 2), ("Bo", false, 1)]
}

test "the hold for a lost note is the same in every file, and at the desk" {
  tab = sign_in("Ann")
  tab.store(:local, "note/ann", none)
  first = downloaded(tab, "Hand in my results")
  wait(15m)
  expect contents(first) == [("Ann", true, 1)]
  expect downloaded(tab, "Hand in my results").body == first.body
  expect tab.has_text(css(".next-step"), "20 more calls and 45 minutes")
}
