import random
import test_tabs { BrowserTab, css, open_tab }
import ../steps { answer_rightly, code_on_label, play_until, sign_in }

with test_tabs

test "unsaved work outlasts a reload, stays out of the drill, and can be discarded" {
  tab = open_tab("/?screen=recall")
  tab.type("Product", "Teapot")
  tab.click("Drill")
  expect tab.texts(css(".notice h2")) == ["Brightwell electric kettle"]
  tab.reload()
  tab.click("Recall")
  expect tab.texts(css(".notice h2")) == ["Teapot"] and tab.is_visible("Not saved yet")
  tab.click("Discard")
  tab.click("Discard them")
  expect tab.value("Product") == "Brightwell electric kettle" and tab.is_disabled("Save recall")
}

test "a half-filled segment can't be saved, and says what it lacks" {
  tab = open_tab("/?screen=recall")
  tab.click("Add a number")
  expect tab.texts(css(".problems li")) == ["Segment 5 needs a name."]
  tab.type("Segment 5 (number)", "Serial")
  tab.type("Segment 5: lowest", "00001")
  tab.press("enter")
  expect tab.texts(css(".problems li")) == ["Serial: give both ends of the range."]
  expect tab.is_disabled("Save recall")
  tab.type("Segment 5: highest", "9000")
  tab.click("Save recall")
  tab.visit("/")
  expect tab.texts(css(".anatomy code")).last() == "#####"
}

test "rewording keeps an agent's progress" {
  tab = sign_in("Ada")
  answer_rightly(tab, 2)
  tab.click("Recall")
  tab.type("Segment 2 (list)", "Factory")
  tab.type("Between them", "A slash")
  tab.click("Save recall")
  tab.click("Drill")
  expect tab.is_visible("33 checks to go.") and code_on_label(tab).has('/')
}

test "changing the codes asks first, and resets progress but not a hold" {
  tab = sign_in("Ada")
  answer_rightly(tab, 2)
  _ = play_until(tab, "Covered")
  tab.click("Not covered")

  supervisor = open_tab("/?screen=recall")
  supervisor.type("Segment 3: printed as", "YYDDD (year, day of the year)")
  supervisor.click("Save recall")
  supervisor.click("Cancel")
  expect tab.is_visible("Next call") and tab.count(css(".pip-passed")) >= 2
  supervisor.click("Save recall")
  supervisor.click("Save and start over")
  expect not tab.is_visible("Next call") and tab.count(css(".pip-passed")) == 0
  expect code_on_label(tab).size == 14 and tab.texts(css(".standing")) == ["On hold"]
}

test "removing a segment that a batch limits asks first" {
  tab = open_tab("/?screen=recall")
  tab.click("Remove Segment 2")
  tab.press("escape")
  expect tab.count(css(".anatomy li")) == 4
  tab.click("Remove Segment 2")
  tab.click("Remove")
  expect tab.texts(css(".batch dt")) == ["Model", "Date", "Line", "Model", "Date"]
}

test "segments can be put in another order, and their limits follow" {
  tab = open_tab("/?screen=recall")
  tab.press_in(css(".arrangement li:first-child button"), "space")
  tab.press("right")
  tab.press("space")
  expect tab.texts(css(".anatomy span")) == ["Plant", "Model", "Date", "Line"]
  expect tab.texts(css(".batch dd > span"))[..2] == ["LD Leeds", "K20 Classic"]
}

test "another tab's save reaches an untouched form, and leaves a changed one alone" {
  (first, idle, busy) =
    (open_tab("/?screen=recall"), open_tab("/?screen=recall"), open_tab("/?screen=recall"))
  busy.type("Product", "Urn")
  first.type("Product", "Teapot")
  first.click("Save recall")
  expect idle.value("Product") == "Teapot" and idle.is_disabled("Save recall")
  expect busy.value("Product") == "Urn"
}

test "a recall that the browser can't store isn't called saved" {
  tab = open_tab("/?screen=recall")
  tab.type("Product", "Teapot")
  tab.set_storage_full(true)
  tab.click("Save recall")
  expect not tab.is_visible("Saved. The drill has 35 checks.") and tab.is_visible("Not saved yet")
  tab.set_storage_full(false)
  tab.click("Save recall")
  expect tab.is_visible("Saved. The drill has 35 checks.")
}

test "a recall that the browser can't store isn't the one that's reported on" {
  tab = open_tab("/?screen=recall")
  tab.type("Product", "Teapot")
  tab.set_storage_full(true)
  tab.click("Save recall")
  tab.click("Team")
  expect tab.texts(css("hgroup p")) == ["Brightwell electric kettle"]
}

test "a recall that couldn't be stored, and was then discarded, isn't stored later" {
  tab = open_tab("/?screen=recall")
  tab.type("Product", "Teapot")
  tab.set_storage_full(true)
  for step in ["Save recall", "Discard", "Discard them"] { tab.click(step) }
  tab.set_storage_full(false)
  tab.hide()
  tab.show()
  tab.visit("/")
  expect tab.texts(css(".notice h2")) == ["Brightwell electric kettle"]
}

test "whichever saves fail, every tab has the last recall that was stored, and no typing is lost" {
  (tab, other) = (open_tab("/?screen=recall"), open_tab("/"))
  var stored = "Brightwell electric kettle"
  for product in ["Teapot", "Urn"] {
    is_full = each(true, false)
    tab.type("Product", product)
    tab.set_storage_full(is_full)
    tab.click("Save recall")
    if not is_full { stored = product }
    tab.click("Drill")
    for shown in [tab, other] { expect shown.texts(css(".notice h2")) == [stored] }
    tab.click("Recall")
    expect tab.value("Product") == product and tab.is_enabled("Save recall") == is_full
    tab.set_storage_full(false)
  }
}

test "saving over a recall that another tab has changed asks first" {
  (first, second) = (open_tab("/?screen=recall"), open_tab("/?screen=recall"))
  second.type("Product", "Urn")
  first.type("Batch A: Date to", "2026-05-20")
  first.click("Save recall")
  second.click("Save recall")
  expect first.value("Batch A: Date to") == "2026-05-20"
  second.click("Save mine instead")
  expect first.value("Batch A: Date to") == "2026-04-17" and first.value("Product") == "Urn"
}

type Move = retype | save | reload | look_away

// Each tab types in its own field, so a save should never change the other one unasked.
test "whatever two editors do, a save asks just when it would undo the other's" {
  set_time_limit(120s)
  var rng = random.new(each(1, 2, 3))
  tabs = [open_tab("/?screen=recall"), open_tab("/?screen=recall")]
  (agent, fields) = (open_tab("/"), ["Product", "What's wrong with it"])
  notice = css(".notice header h2, .notice header h2 + p")
  for turn in 0..20 {
    mine = rng.below(2)
    (tab, theirs, before) = (tabs[mine], 1 - mine, agent.texts(notice))
    match Move.all[rng.weighted([2.0, 2.0, 1.0, 1.0]) else panic("no weights")] {
      :retype => tab.type(fields[mine], "{turn}")
      :reload => tab.reload()
      :look_away => for link in ["Team", "Recall"] { tab.click(link) }
      :save => if tab.is_enabled("Save recall") {
        would_undo = tab.value(fields[theirs]) != before[theirs]
        tab.click("Save recall")
        expect tab.is_visible("Save mine instead") == would_undo
        if would_undo { tab.click("Cancel") }
        expect (agent.texts(notice)[mine] == tab.value(fields[mine])) != would_undo
      }
    }

    expect agent.texts(notice)[theirs] == before[theirs]
  }
}

test "the browser asks before a tab with unsaved work is closed, on any screen" {
  tab = open_tab("/?screen=recall")
  tab.type("Product", "Teapot")
  tab.click(each("Recall", "Team"))
  expect tab.browser_messages().is_empty()
  tab.reload()
  expect tab.browser_messages() == ["Leave site?"]
  tab.click("Recall")
  tab.click("Save recall")
  tab.reload()
  expect tab.browser_messages() == ["Leave site?"]
}

test "unsaved work doesn't get in the way of Back" {
  tab = open_tab("/?screen=team")
  tab.click("Recall")
  tab.type("Product", "Teapot")
  tab.back()
  expect tab.is_visible("Nobody is on the team yet")
  tab.forward()
  expect tab.value("Product") == "Teapot" and tab.browser_messages().is_empty()
}

// Segment 5 and Batch C have been typed in, but neither has a limit of its own.
fn half_done() -> BrowserTab {
  tab = open_tab("/?screen=recall")
  for step in ["Add a list", "Add a batch", "Add an exception to Batch C"] { tab.click(step) }
  tab.type("Segment 5 (list)", "Color")
  tab.type("Segment 5: codes", "R Red\nB Blue")
  tab.type("Exception C1: Line from", "2")
  tab
}

test "a slip of the mouse doesn't drop what was typed" {
  tab = half_done()
  tab.click(each("Remove Segment 5", "Remove Batch C", "Discard"))
  expect tab.count(css("dialog")) == 1
  tab.click("Cancel")
  expect tab.value("Segment 5: codes") == "R Red\nB Blue"
  expect tab.value("Exception C1: Line from") == "2"
}

// These two read `screen()`, which has a button as [label] and a field as <label: "value">.
fn between(screen: Str, open: u8, close: u8) -> List<Text> {
  screen.split(open).list()[1..].map(rest => rest.cut(close).0)
}

fn filled_fields(tab: BrowserTab) -> List<Text> {
  between(tab.screen(), '<', '>').filter(field => not field.ends_with(`""`))
}

test "no button of the editor drops anything that was typed without asking" {
  set_time_limit(120s)
  tab = half_done()
  typed = filled_fields(tab)
  buttons = between(tab.screen().cut_text("Set up the recall").1 else "", '[', ']')
  expect buttons.has("Discard") and typed.has(`Exception C1: Line from: "2"`)

  // A code's own × takes out just that code, and Open is the browser's file chooser.
  for button in buttons.filter(label => not label.ends_with("×") and label != "Open") {
    if button.ends_with(", disabled") { continue }
    tab.click(button)
    tab.press("escape")
    left = filled_fields(tab)
    expect typed.all(field => left.has(field))
  }
}
