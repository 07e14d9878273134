import test_tabs { BrowserTab, css, open_tab }
import ../steps { answer_rightly, open_report, play_until, sign_in, status }

with test_tabs

fn shows_only_the_message(tab: BrowserTab) -> Bool {
  tab.texts(css("main > *")) == [
    "The saved recall can't be read, so there are no calls and no report. Open Recall and save one to bring them back.",
  ]
}

test "a damaged recall stops the drill and the report until another is saved" {
  set_time_limit(120s)
  ann = sign_in("Ann")
  answer_rightly(ann, 40)
  bo = sign_in("Bo")
  _ = play_until(bo, "Covered")
  bo.click("Not covered")
  report = open_report()
  expect status(report) == "Ready, On hold" and report.is_visible("Download CSV")

  record = ann.stored_file("agents/ann")?.text()
  ann.store(:unsent, "recall", `{"product":"Lad`)
  expect status(report) == "" and not report.is_visible("Download CSV")
  expect [ann, bo, report].all(shows_only_the_message)
  ann.press("1")
  expect ann.stored_file("agents/ann")?.text() == record

  bo.click(css("main a"))
  bo.add_file("recall.json", "application/json", sharing.write(samples.oat_bars()).bytes)
  bo.type(css("input[type=file]"), "recall.json")
  bo.click("Save recall")
  expect report.texts(css(".agent b")) == ["Ann", "Bo"] and status(report) == "Not started, On hold"
  expect ann.is_enabled("Covered") and ann.texts(css(".notice h2")) == ["Meadowlark oat bar"]
}

const damaged: List<Text> = [
  "",
  "null",
  "[]",
  `{"product":"Ladder","segments":[],"batches":[]}`,
  sharing.write(samples.kettles()).replace(`"hazard"`, `"hazzard"`),
  sharing.write(samples.kettles()).replace("K70 Travel", "K7 Travel"),
]

test "however a recall is damaged, no tab has the sample in its place, until that's saved" {
  set_time_limit(120s)
  (editor, drill) = (open_tab("/?screen=recall"), sign_in("Ada"))
  answer_rightly(drill, 1)
  for step in ["Start from", "The oat bar sample", "Save recall", "Save and start over"] {
    editor.click(step)
  }

  (report, asleep) = (open_tab("/?screen=team&agent=Ada"), open_report())
  record = drill.stored_file("agents/ada")?.text()
  asleep.hide()
  asleep.store(:unsent, "recall", damaged[each(0..damaged.size)], is_heard: false)
  asleep.show()
  for tab in [editor, drill, report] { tab.reload() }
  tabs = [drill, report, asleep, open_tab("/")]
  for key in ["1", "2", "3"] { drill.press(key) }
  expect tabs.all(shows_only_the_message) and drill.stored_file("agents/ada")?.text() == record
  expect editor.value("Product") == "Brightwell electric kettle"
  expect editor.has_text(css(".alert"), "couldn't be read") and editor.is_visible("Not saved yet")

  editor.set_storage_full(true)
  editor.click("Save recall")
  expect tabs.all(shows_only_the_message)
  editor.set_storage_full(false)
  editor.click("Save recall")
  expect tabs.all(tab => tab.has_text(css("main"), "Brightwell electric kettle"))
  expect [drill, asleep].map(status) == ["In training", "In training"]
  expect editor.count(css("main .alert")) == 0 and editor.is_disabled("Save recall")
}

test "work that was begun before the damage is kept, and saved with no question about another tab" {
  tab = open_tab("/?screen=recall")
  tab.type("Product", "Teapot")
  tab.click("Save recall")
  tab.type("Product", "Urn")
  tab.store(:unsent, "recall", "[")
  tab.click("Save recall")
  tab.click("Drill")
  expect tab.texts(css(".notice h2")) == ["Urn"]
}

test "a tab can save the same recall again, each time that it's damaged" {
  tab = open_tab("/?screen=recall")
  for cut_short in [`{"product":"Lad`, `{"product":"Tea`] {
    tab.store(:unsent, "recall", cut_short)
    tab.click("Save recall")
    expect open_tab("/").is_visible("Your name")
    expect tab.stored(:unsent, "recall.replaced") == cut_short
  }
}

test "a tab that was open before the damage has the sample too, and can put the old recall back" {
  tab = open_tab("/?screen=recall")
  tab.type("Product", "Teapot")
  tab.click("Save recall")
  tab.store(:unsent, "recall", "[")
  expect tab.value("Product") == "Brightwell electric kettle"
  tab.type("Product", "Teapot")
  tab.click("Save recall")
  expect open_tab("/").texts(css(".notice h2")) == ["Teapot"]
}
