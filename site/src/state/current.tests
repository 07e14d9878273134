import json
import test_tabs { BrowserTab, css, open_tab }
import ../steps { answer_rightly, play_until, sign_in }

with test_tabs

fn status(tab: BrowserTab) -> Text { tab.texts(css(".standing")).join(", ") }

fn shows_only_the_message(tab: BrowserTab) -> Bool {
  tab.texts(css("main > *")) == [
    "The saved recall can't be read, so there are no calls and no report. Open Recall and save one to bring them back.",
  ]
}

test "a damaged recall stops the drill and the report until another is saved" {
  set_time_limit(120s)
  ann = sign_in("Ann")
  answer_rightly(ann, 40)
  bo = sign_in("Bo")
  _ = play_until(bo, "Covered")
  bo.click("Not covered")
  report = open_tab("/?screen=team")
  expect status(report) == "Ready, On hold" and report.is_visible("Download CSV")

  record = ann.stored_file("agents/ann")?.text()
  ann.store(:unsent, "recall", `{"product":"Lad`)
  expect status(report) == "" and not report.is_visible("Download CSV")
  expect [ann, bo, report].all(shows_only_the_message)
  ann.press("1")
  expect ann.stored_file("agents/ann")?.text() == record

  bo.click(css("main a"))
  bo.add_file("recall.json", "application/json", sharing.write(samples.oat_bars()).bytes)
  bo.type(css("input[type=file]"), "recall.json")
  bo.click("Save recall")
  expect report.texts(css(".agent b")) == ["Ann", "Bo"] and status(report) == "Not started, On hold"
  expect ann.is_enabled("Covered") and ann.texts(css(".notice h2")) == ["Meadowlark oat bar"]
}
