import test_tabs { BrowserTab, css, open_tab, wait }
import ../steps { answer_rightly, code_on_label, next_call, play_until, sign_in }

with test_tabs

// Ada is ready, and has a recalled product on the line.
fn about_to_slip() -> BrowserTab {
  tab = sign_in("Ada")
  answer_rightly(tab, 40)
  _ = play_until(tab, "Covered")
  expect status(tab) == "Ready"
  tab
}

fn status(tab: BrowserTab) -> Text { tab.texts(css(".standing")).join(", ") }

fn open_report() -> BrowserTab { open_tab("/?screen=team") }

test "a clearing that can't be saved holds the agent in every tab, in the CSV, and after a reload" {
  (tab, watching) = (about_to_slip(), open_report())
  tab.set_storage_full(true)
  tab.click("Not covered")
  expect [tab, watching, open_report()].map(status) == ["On hold", "On hold", "On hold"]
  tab.reload()
  expect status(tab) == "On hold"
  watching.click("Download CSV")
  expect watching.downloads()[0].text().lines()[1].starts_with("Ada,On hold,")
  watching.click("Ada")
  expect watching.texts(css(".mistakes li"))
    == ["An answer may have been lost, which counts as clearing a recalled product."]
}

test "the hold for a lost answer runs from when saving works again, and then lifts" {
  set_time_limit(120s)
  tab = about_to_slip()
  tab.set_storage_full(true)
  tab.click("Not covered")
  wait(2h)
  tab.set_storage_full(false)
  tab.reload()
  answer_rightly(tab, 20)
  wait(59m)
  expect status(open_report()) == "On hold"
  wait(1m)
  expect status(open_report()) == "Ready"
}

test "a right answer that can't be saved brings no hold" {
  tab = about_to_slip()
  tab.set_storage_full(true)
  tab.click("Covered")
  tab.reload()
  expect [tab, open_report()].map(status) == ["Ready", "Ready"]
}

test "a tab that saves its older copy of a record doesn't lift a hold" {
  (stale, tab) = (about_to_slip(), sign_in("Ada"))
  stale.set_storage_full(true)
  stale.click("Covered")
  stale.set_storage_full(false)
  code = code_on_label(tab)
  tab.click("Not covered")

  // Saving Ben also saves this tab's copy of Ada, in which she answered rightly.
  stale.click("Switch agent")
  stale.type("Your name", "Ben")
  stale.click("Start taking calls")
  report = open_report()
  expect status(tab) == "On hold" and status(report) == "Not started, On hold"
  report.click("Ada")
  expect report.texts(css(".cleared code")) == [code]
}

test "a damaged note holds the agent, even if they leave the team and come back" {
  tab = about_to_slip()
  tab.store(:local, "note/ada", `{"clearings":[{"at":`)
  expect status(tab) == "On hold"
  for step in ["Team", "Ada", "Take off the team", "Undo"] { tab.click(step) }
  expect status(open_report()) == "On hold"
}

test "calls are paused after a save fails, until it's tried again and works" {
  tab = sign_in("Ada")
  calls = play_until(tab, "Covered")
  tab.set_storage_full(true)
  (given, mistakes) = each(("Covered", 0), ("Not covered", 2))
  tab.click(given)
  next_call(tab)
  tab.click("Try saving again")
  tab.press("2")
  expect tab.is_disabled("Not covered") and tab.count(css(".debrief")) == 0
  tab.set_storage_full(false)
  tab.click("Try saving again")
  expect tab.is_enabled("Not covered") and not tab.is_visible("Try saving again")
  report = open_report()
  report.click("Download CSV")
  expect report.downloads()[0].text().lines()[1].ends_with(",30,{calls + 1},")

  // A clearing is listed, and so is the loss of its note, however many tries the save took.
  report.click("Ada")
  expect report.count(css(".mistakes li")) == mistakes
}

test "an agent who signs in while nothing can be saved can't answer" {
  tab = open_tab("/")
  tab.set_storage_full(true)
  tab.type("Your name", "Ada")
  tab.click("Start taking calls")
  expect tab.is_disabled("Not covered") and tab.has_text(css(".alert"), "Calls are paused")
}

test "a record from before there were notes stays ready, and gets one before its next call" {
  tab = about_to_slip()
  record = (tab.stored_file("agents/ada") else panic("Ada isn't saved")).text()
  expect record.contains(`,"expects_note":true`)
  tab.store_file("agents/ada", record.replace(`,"expects_note":true`, "").bytes)
  tab.store(:local, "note/ada", none)
  tab.set_storage_full(true)
  tab.reload()
  expect status(tab) == "Ready" and tab.is_disabled("Not covered")

  tab.set_storage_full(false)
  tab.reload()
  expect status(tab) == "Ready"
  tab.set_storage_full(true)
  tab.click("Not covered")
  expect status(open_report()) == "On hold"
}
