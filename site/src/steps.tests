// Steps that the page tests share. They know the kettles' notice by heart, and use none of the
// page's rules, so they can tell whether the page marks a call correctly.
import test_tabs { BrowserTab, TestFile, css, open_tab, wait }
import time { Date }
import ./rules/drafts { Draft }
import ./rules/sharing

pub fn open_with_saved(draft: Draft, address: Str) -> BrowserTab {
  tab = open_tab(address)
  tab.store(:unsent, "recall", sharing.write(draft))
  tab
}

pub fn sign_in(name: Str) -> BrowserTab {
  tab = open_tab("/")
  start_as(tab, name)
  tab
}

// This waits for the first call to ring.
pub fn start_as(tab: BrowserTab, name: Str) {
  tab.type("Your name", name)
  tab.click("Start taking calls")
  wait(1s)
}

pub fn code_on_label(tab: BrowserTab) -> Text { tab.texts(css(".product-label code"))[0] }

const kettle_days: List<Text> = Date { year: 2026, month: 1, day: 5 }.through(Date {
  year: 2026,
  month: 10,
  day: 30,
}).map(date => "{date}"[2..].replace("-", ""))

fn lookalikes(seen: Str, all: [Text]) -> List<Text> {
  all.filter(
    real => List
      .filled_by(seen.size, at => seen[at] == '?' or seen[at] == real[at])
      .all(fits => fits)
  )
}

fn is_recalled_kettle(model: Str, plant: Str, day: Str, line: Str, batch_a_ends: Str) -> Bool {
  if model == "K28" { return plant != "LD" and "260601" <= day <= "260624" }
  model != "K70" and plant == "LD" and "260309" <= day <= batch_a_ends and line < "5"
}

// The label of the right button for the call that's showing.
pub fn right_answer(tab: BrowserTab, batch_a_ends: Str = "260417") -> Text {
  code = code_on_label(tab)
  parts = code.split('-').list()
  var found = Set<Bool>()
  for model in lookalikes(parts[0], ["K20", "K26", "K28", "K70"]) {
    for plant in lookalikes(parts[1], ["LD", "LZ", "GZ"]) {
      for day in lookalikes(parts[2], kettle_days) {
        for line in lookalikes(parts[3], ["1", "2", "3", "4", "5", "6"]) {
          found.add(is_recalled_kettle(model, plant, day, line, batch_a_ends))
        }
      }
    }
  }

  if found.size == 2 { "Ask for more" } else if found.has(true) { "Covered" } else { "Not covered" }
}

pub fn next_call(tab: BrowserTab) {
  tab.click("Next call")
  wait(1s)
}

pub fn answer_rightly(tab: BrowserTab, calls: Int) {
  for _ in 0..calls {
    tab.click(right_answer(tab))
    expect tab.has_text(css(".debrief h2"), "Right.")
    next_call(tab)
  }
}

// Answers rightly until a call comes that needs this answer, and returns how many that took.
pub fn play_until(tab: BrowserTab, answer: Str) -> Int {
  for calls in 0..200 {
    if right_answer(tab) == answer { return calls }
    answer_rightly(tab, 1)
  }

  panic("no such call came")
}

pub fn downloaded(tab: BrowserTab, button: Str) -> TestFile {
  before = tab.downloads().size
  tab.click(button)
  if tab.downloads().size == before { wait(2s) }  // A browser paces its downloads.
  tab.downloads()[before]
}

pub fn at_desk(desk: Str, name: Str) -> BrowserTab {
  tab = open_tab("/", browser: desk)
  start_as(tab, name)
  tab
}

pub fn team_at(desk: Str) -> BrowserTab { open_tab("/?screen=team", browser: desk) }

pub fn open_report() -> BrowserTab { open_tab("/?screen=team") }

pub fn handed_in(tab: BrowserTab) -> TestFile { downloaded(tab, "Hand in my results") }

pub fn clear_a_recall(tab: BrowserTab) {
  _ = play_until(tab, "Covered")
  tab.click("Not covered")
}

// What an agent hands in after this many more right answers at a desk.
pub fn file_after_calls(desk: Str, name: Str, calls: Int) -> TestFile {
  tab = at_desk(desk, name)
  answer_rightly(tab, calls)
  handed_in(tab)
}

pub fn file_after_clearing(desk: Str, name: Str) -> TestFile {
  tab = at_desk(desk, name)
  clear_a_recall(tab)
  handed_in(tab)
}

// Returns what the page says about the file. A page test can only choose one at a time, so
// test/many_desks.py adds several in one go.
pub fn add_results(report: BrowserTab, file: TestFile) -> Text {
  report.add_file(file.name, "application/json", file.body)
  report.type(css("input[type=file]"), file.name)
  expect report.texts(css(".file"))[0] == file.name
  report.texts(css(".outcome"))[0]
}

// Each badge that's showing: the seated agent's on Drill, or everyone's on Team.
pub fn status(tab: BrowserTab) -> Text { tab.texts(css(".standing")).join(", ") }

const first_columns: List<Text> = ["Agent", "Status", "Checks passed", "Checks", "Calls"]

// These cells of each row in the CSV, whose statuses have to be those on the table's first page.
pub fn rows(report: BrowserTab, columns: [Text] = first_columns) -> List<Text> {
  lines = downloaded(report, "Download CSV").text().strip_prefix("\u{feff}")?.lines() else []
  cells = lines.map(line => line.split(',').list().map(cell => Text(cell)))
  places = columns.map(column => cells[0].find(column) else panic("the CSV has no such column"))
  expect status(report) == cells[1..].first_items(25).map(row => row[1]).join(", ")
  cells[1..].map(row => places.map(at => row[at]).join(","))
}

pub fn standings(report: BrowserTab) -> List<Text> {
  rows(report, columns: ["Agent", "Status", "Calls"])
}

// As a tab that has just been opened gives them.
pub fn reported() -> List<Text> {
  report = open_report()
  found = standings(report)
  report.close()
  found
}

pub fn hold_on(report: BrowserTab, name: Str) -> Text {
  report.click(name)
  step = report.texts(css(".next-step"))[0]
  report.click("Close")
  step.strip_prefix("Cleared a recalled product. The hold lifts after ") else "no hold"
}

// Returns what the page says is wrong, if anything.
pub fn rename(report: BrowserTab, name: Str, typed: Str) -> Text {
  for step in [name, "Rename"] { report.click(step) }
  report.type("Name", typed)
  report.click("Save name")
  problem = report.texts(css("dialog .alert")).join(" ")
  report.click("Close")
  problem
}

// What the editor says of a code.
pub fn tried(editor: BrowserTab, code: Str) -> Text {
  editor.type("Try a code", code)
  editor.texts(css(".trial output")).join(" ")
}

pub fn open_recall(editor: BrowserTab, file: [u8]) {
  editor.add_file("recall.json", "application/json", file)
  editor.type(css("input[type=file]"), "recall.json")
}
