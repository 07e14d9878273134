// These press a date's keys one at a time, as a person does, which takes Chromium.
import random
import test_tabs { BrowserTab, css, open_tab }
import ../rules/sharing
import ../steps { downloaded, open_recall, tried }

with test_tabs

// The digits are the month's, the day's and the year's.
fn key_in(tab: BrowserTab, field: Str, digits: Str) {
  tab.focus("Product")
  tab.focus(field)
  for digit in digits.chars { tab.press("{digit}") }
}

fn problems(tab: BrowserTab) -> List<Text> { tab.texts(css(".problems li")) }

fn look_away(tab: BrowserTab) {
  for link in ["Team", "Recall"] { tab.click(link) }
}

fn with_exception_b1(from: Str, to: Str) -> BrowserTab {
  tab = open_tab("/?screen=recall")
  tab.click("Add an exception to Batch B")
  for end in ["from", "to"] { tab.type("Exception B1: Line {end}", "2") }
  key_in(tab, "Exception B1: Date from", from)
  key_in(tab, "Exception B1: Date to", to)
  tab
}

fn needs_finishing(tab: BrowserTab) -> Bool {
  problems(tab) == ["Exception B1, Date: the dates need finishing."]
    and tab.is_disabled("Save recall")
}

test "unfinished dates stop a save, after a visit to Team too, and in another browser" {
  set_time_limit(120s)
  (from, to) = each(("0601", "0603"), ("06312026", "06312026"), ("0601", ""))
  tab = with_exception_b1(from, to)
  expect needs_finishing(tab)
  other = open_tab("/?screen=recall", browser: "other")
  open_recall(other, downloaded(tab, "Download").body)
  look_away(tab)
  expect needs_finishing(tab) and needs_finishing(other)
}

// Of a kettle from Line 2 that was made on 10 June, and of one from 3 June.
fn saved_verdicts(tab: BrowserTab) -> List<Text> {
  tab.click("Save recall")
  saved = open_tab("/?screen=recall")
  ["K28-LZ-260610-2", "K28-LZ-260603-2"].map(code => tried(saved, code))
}

test "dates that are then finished are saved" {
  set_time_limit(120s)
  tab = with_exception_b1("0601", "0603")
  if each(true, false) { look_away(tab) }
  key_in(tab, "Exception B1: Date from", "06012026")
  expect needs_finishing(tab)
  key_in(tab, "Exception B1: Date to", "06032026")
  expect saved_verdicts(tab) == ["Covered", "Not covered"]
}

test "dates that are then emptied leave no limit" {
  set_time_limit(120s)
  tab = with_exception_b1("0601", "0603")
  if each(true, false) { look_away(tab) }
  for end in ["from", "to"] {
    key_in(tab, "Exception B1: Date {end}", "")
    expect needs_finishing(tab)
    for key in ["backspace", "right", "backspace"] { tab.press(key) }
  }

  expect saved_verdicts(tab) == ["Not covered", "Not covered"]
}

test "a button empties them too, and so does discarding them, and the fields then show nothing" {
  set_time_limit(120s)
  tab = open_tab("/?screen=recall")
  for end in ["from", "to"] { key_in(tab, "Exception A1: Date {end}", "0310") }
  expect tab.count(css("input:invalid")) == 2 and tab.is_visible("These dates need finishing.")
  steps: List<Text> = each(["Empty both dates of Exception A1: Date"], ["Discard", "Discard them"])
  for step in steps { tab.click(step) }
  key_in(tab, "Exception A1: Date from", "")
  key_in(tab, "Exception A1: Date to", "")
  expect tab.count(css("input:invalid")) == 0 and not tab.is_visible("These dates need finishing.")
  expect tab.is_visible("The team is drilling this recall")
}

test "a date in a file that doesn't exist needs finishing too" {
  tab = open_tab("/?screen=recall")
  open_recall(tab, downloaded(tab, "Download").text().replace("2026-06-24", "2026-06-31").bytes)
  expect problems(tab) == ["Batch B, Date: the dates need finishing."]
  tab.type("Batch B: Date to", "2026-06-30")
  expect tab.is_enabled("Save recall")
}

test "a year of two digits is named as the mistake, after a visit to Team too" {
  set_time_limit(120s)
  tab = open_tab("/?screen=recall")
  key_in(tab, "Batch B: Date to", "062426")
  for _ in 0..2 {
    expect tab.is_visible("1 thing to finish")
    expect problems(tab) == ["Batch B, Date: 0026-06-24 isn't a date from 2000 to 2099."]
    look_away(tab)
  }
}

// What's left in a date's field, by the keys that are pressed once it has been emptied.
table Entry   | digits: Str | saved: Str? {
  blank       | ""          | ""
  whole       | "03102026"  | "2026-03-10"
  month_only  | "03"        | none
  no_year     | "0310"      | none
  short_year  | "031026"    | none
  no_such_day | "02292026"  | none
}

type Route = stay | visit_team | reload | by_file

test "whatever is typed as a range of dates, by any route, it's saved as typed or not at all" {
  set_time_limit(120s)
  var rng = random.new(each(0..4))
  for route in Route.all {
    browser = route.name
    var tab = open_tab("/?screen=recall", browser: browser)
    tab.type("Product", "Teapot")

    // Batch A's dates are typed over, and its exception has had none.
    is_batch = rng.below(2) == 0
    from = Entry.all[rng.below(Entry.all.size)]
    to = if rng.below(3) == 0 { Entry.all[rng.below(Entry.all.size)] } else { from }
    for (end, entry) in [("from", from), ("to", to)] {
      field = "{if is_batch { "Batch A" } else { "Exception A1" }}: Date {end}"
      key_in(tab, field, "")
      for key in ["backspace", "right", "backspace", "right", "backspace"] { tab.press(key) }
      key_in(tab, field, entry.digits)
    }

    match route {
      :stay => {}
      :visit_team => look_away(tab)
      :reload => tab.reload()
      :by_file => {
        file = downloaded(tab, "Download")
        tab = open_tab("/?screen=recall", browser: "far")
        open_recall(tab, file.body)
      }
    }

    is_sound = from == to and from.saved is not none
    expect tab.is_enabled("Save recall") == is_sound and problems(tab).is_empty() == is_sound
    if not is_sound { continue }
    tab.click("Save recall")
    saved = sharing.read(tab.stored(:unsent, "recall") else "") else panic("nothing was saved")
    rule = if is_batch { saved.batches[0].rule } else { saved.batches[0].exceptions[0] }
    expect rule.limit_on(3).from == from.saved and rule.limit_on(3).to == to.saved
  }
}
