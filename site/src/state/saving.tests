import json
import random
import test_tabs { BrowserTab, css, open_tab, wait }
import unicode
import ../steps {
  answer_rightly, code_on_label, next_call, open_report, play_until, right_answer, sign_in,
  start_as, status,
}

with test_tabs

// Ada is ready, and has a recalled product on the line.
fn about_to_slip() -> BrowserTab {
  tab = sign_in("Ada")
  answer_rightly(tab, 40)
  _ = play_until(tab, "Covered")
  expect status(tab) == "Ready"
  tab
}

test "a clearing that can't be saved holds the agent in every tab, in the CSV, and after a reload" {
  (tab, watching) = (about_to_slip(), open_report())
  tab.set_storage_full(true)
  tab.click("Not covered")
  expect [tab, watching, open_report()].map(status) == ["On hold", "On hold", "On hold"]
  tab.reload()
  expect status(tab) == "On hold"
  watching.click("Download CSV")
  expect watching.downloads()[0].text().lines()[1].starts_with("Ada,On hold,")
  watching.click("Ada")
  expect watching.texts(css(".mistakes li"))
    == ["An answer may have been lost, which counts as clearing a recalled product."]
}

test "the hold for a lost answer runs from when saving works again, and then lifts" {
  set_time_limit(120s)
  tab = about_to_slip()
  tab.set_storage_full(true)
  tab.click("Not covered")
  wait(2h)
  tab.set_storage_full(false)
  tab.reload()
  answer_rightly(tab, 20)
  wait(59m)
  expect status(open_report()) == "On hold"
  wait(1m)
  expect status(open_report()) == "Ready"
}

test "a right answer that can't be saved brings no hold" {
  tab = about_to_slip()
  tab.set_storage_full(true)
  tab.click("Covered")
  tab.reload()
  expect [tab, open_report()].map(status) == ["Ready", "Ready"]
}

test "a tab that saves its older copy of a record doesn't lift a hold" {
  (stale, tab) = (about_to_slip(), sign_in("Ada"))
  stale.set_storage_full(true)
  stale.click("Covered")
  stale.set_storage_full(false)
  code = code_on_label(tab)
  tab.click("Not covered")

  // This tab's copy of Ada, in which she answered rightly, is saved by now or along with Ben.
  stale.click("Switch agent")
  start_as(stale, "Ben")
  report = open_report()
  expect status(tab) == "On hold" and status(report) == "Not started, On hold"
  report.click("Ada")
  expect report.texts(css(".cleared code")) == [code]
}

test "a record that's replaced by an older copy gets its clearing back" {
  tab = about_to_slip()
  (older, code) = (tab.stored_file("agents/ada") else panic("Ada isn't saved"), code_on_label(tab))
  tab.click("Not covered")
  tab.store_file("agents/ada", older.body)
  report = open_report()
  expect [tab, report].map(status) == ["On hold", "On hold"]
  report.click("Ada")
  expect report.texts(css(".cleared code")) == [code]
}

test "a tab that couldn't save doesn't erase the mistakes that another has saved since" {
  set_time_limit(120s)
  stale = about_to_slip()
  stale.set_storage_full(true)
  stale.click("Covered")
  stale.set_storage_full(false)
  tab = sign_in("Ada")
  for _ in 0..3 {
    tab.click(if right_answer(tab) == "Covered" { "Ask for more" } else { "Covered" })
    next_call(tab)
  }

  if stale.is_visible("Try saving again") { stale.click("Try saving again") }
  report = open_report()
  expect [stale, tab, report].map(status) == ["In training", "In training", "In training"]
  report.click("Ada")
  expect report.count(css(".mistakes li")) == 3
}

test "a tab whose first save of an agent failed doesn't lift the hold for a lost answer" {
  stale = open_tab("/")
  stale.set_storage_full(true)
  start_as(stale, "Ada")
  stale.set_storage_full(false)
  tab = sign_in("Ada")
  _ = play_until(tab, "Covered")
  tab.set_storage_full(true)
  tab.click("Not covered")
  tab.close()

  stale.set_storage_full(false)
  stale.click("Try saving again")
  expect status(open_report()) == "On hold"
}

test "a damaged note holds the agent, even if they leave the team and come back" {
  tab = about_to_slip()
  tab.store(:local, "note/ada", `{"clearings":[{"at":`)
  expect status(tab) == "On hold"
  for step in ["Team", "Ada", "Take off the team", "Undo"] { tab.click(step) }
  expect status(open_report()) == "On hold"
}

test "calls are paused after a save fails, until it's tried again and works" {
  tab = sign_in("Ada")
  calls = play_until(tab, "Covered")
  tab.set_storage_full(true)
  (given, mistakes) = each(("Covered", 0), ("Not covered", 2))
  tab.click(given)
  next_call(tab)
  tab.click("Try saving again")
  tab.press("2")
  expect tab.is_disabled("Not covered") and tab.count(css(".debrief")) == 0
  tab.set_storage_full(false)
  tab.click("Try saving again")
  expect tab.is_enabled("Not covered") and not tab.is_visible("Try saving again")
  report = open_report()
  report.click("Download CSV")
  expect report.downloads()[0].text().lines()[1].contains(",35,{calls + 1},,2027-")

  // A clearing is listed, and so is the loss of its note, however many tries the save took.
  report.click("Ada")
  expect report.count(css(".mistakes li")) == mistakes
}

test "an agent who signs in while nothing can be saved can't answer" {
  tab = open_tab("/")
  tab.set_storage_full(true)
  start_as(tab, "Ada")
  expect tab.is_disabled("Not covered") and tab.has_text(css(".alert"), "Calls are paused")
}

test "rejoining the team while nothing can be saved isn't undone by looking at another tab" {
  tab = sign_in("Ada")
  for step in ["Team", "Ada", "Take off the team", "Drill"] { tab.click(step) }
  tab.set_storage_full(true)
  start_as(tab, "Ada")
  tab.hide()
  tab.show()
  tab.set_storage_full(false)
  tab.click("Try saving again")
  expect status(open_report()) == "Not started"
}

test "a record from before there were notes stays ready, and gets one before its next call" {
  tab = about_to_slip()
  record = (tab.stored_file("agents/ada") else panic("Ada isn't saved")).text()
  expect record.contains(`,"expects_note":true`)
  tab.store_file("agents/ada", record.replace(`,"expects_note":true`, "").bytes)
  tab.store(:local, "note/ada", none)
  tab.set_storage_full(true)
  tab.reload()
  expect status(tab) == "Ready" and tab.is_disabled("Not covered")

  tab.set_storage_full(false)
  tab.reload()
  expect status(tab) == "Ready"
  tab.set_storage_full(true)
  tab.click("Not covered")
  expect status(open_report()) == "On hold"
}

test "a record that can't be read is reported, and starting it again doesn't lift a hold" {
  (given, is_note_lost, expected) = each(
    ("Not covered", false, "On hold"),
    ("Not covered", true, "On hold"),
    ("Covered", false, "Not started"),
    ("Covered", true, "On hold"),
  )
  tab = sign_in("Ada")
  _ = play_until(tab, "Covered")
  tab.click(given)
  tab.store_file("agents/ada", `{"name":"Ada","attempts":[{"at":`.bytes)
  if is_note_lost { tab.store(:local, "note/ada", none) }

  report = open_report()
  expect status(report) == "" and report.has_text(css(".alert"), "couldn't be read: ada.")
  expect [sign_in("Ada"), report].map(status) == [expected, expected]
  expect report.count(css(".alert")) == 0
}

type Step = answer | clear | fill_storage | free_storage | reload | save_again | damage_record

// A session takes seconds, so the seeds are few. Try more of them after a change to saving.
test "whatever two tabs and their storage do, an agent who has cleared a recall stays on hold" {
  set_time_limit(120s)
  var rng = random.new(each(1, 2, 3, 4, 5, 6))
  tabs = [sign_in("Ada"), sign_in("Ada")]
  var has_cleared = false, is_full = false
  for _ in 0..20 {
    (tab, step) = (tabs[rng.below(2)], Step.all[rng.below(Step.all.size)])
    if tab.is_visible("Your name") { start_as(tab, "Ada") }

    if tab.is_visible("Next call") { next_call(tab) }
    match step {
      :answer => if tab.is_enabled("Covered") { tab.click(right_answer(tab)) }
      :clear => if tab.is_enabled("Not covered") {
        has_cleared = has_cleared or right_answer(tab) != "Not covered"
        tab.click("Not covered")
      }
      :fill_storage | :free_storage => is_full = step == :fill_storage
      :reload => tab.reload()
      :save_again => if tab.is_visible("Try saving again") { tab.click("Try saving again") }
      :damage_record => {
        tab.set_storage_full(false)  // The test's own write needs room too.
        tab.store_file("agents/ada", "[".bytes)
      }
    }

    tab.set_storage_full(is_full)
    for shown in tabs.map(status) { expect shown == "" or (shown == "On hold") == has_cleared }
  }

  expect (status(sign_in("Ada")) == "On hold") == has_cleared
}

test "a report that was asleep when a note was removed catches up when it's shown" {
  _ = sign_in("Ada")
  report = open_report()
  report.hide()
  report.store(:local, "note/ada", none, is_heard: false)
  report.show()
  expect status(report) == "On hold"
}

type Move = answer | save_again | switch_agent | reload

fn saved_record(tab: BrowserTab, name: Str) -> Agent {
  stored = tab.stored_file("agents/{unicode.name_key(name)}") else return Agent(name)
  json.decode<Agent>(stored.text()) catch _ { panic("the record is damaged") }
}

test "whichever saves fail in two tabs, a saved record only ever gains" {
  set_time_limit(120s)
  var rng = random.new(each(1, 2, 3, 4))
  names = ["Ada", "A/B"]
  tabs = [sign_in("Ada"), sign_in("Ada")]
  var known = names.map(name => Agent(name))
  for _ in 0..20 {
    tab = tabs[rng.below(2)]
    if tab.is_visible("Next call") { next_call(tab) }
    tab.set_storage_full(rng.below(3) == 0)
    match Move.all[rng.weighted([4.0, 2.0, 1.0, 1.0]) else panic("no weights")] {
      :answer => tab.press("{rng.between(1, 3)}")
      :save_again => if tab.is_visible("Try saving again") { tab.click("Try saving again") }
      :switch_agent => if tab.is_visible("Switch agent") { tab.click("Switch agent") }
      :reload => tab.reload()
    }

    if tab.is_visible("Your name") { start_as(tab, names[rng.below(2)]) }

    tab.set_storage_full(false)
    wait(1s)
    for edit before in known {
      after = saved_record(tab, before.original_name)
      expect after.attempts.filter(attempt => before.attempts.has(attempt)) == before.attempts
      expect after.expects_note or not before.expects_note
      before = after
    }
  }

  expect known.any(agent => not agent.attempts.is_empty())
}
