import test_tabs { BrowserTab, css, open_tab }
import ../rules/fixtures { heaters, ladders }
import ../steps { open_with_saved, tried }

with test_tabs

test "a code is judged against the recall as it's being edited" {
  tab = open_tab("/?screen=recall")
  tab.type("Try a code", "k20 ld 2604")
  expect tab.is_visible("A code has 12 characters, and this has 9.")
  tab.type("Try a code", "k20 ld 2604?8 4")
  expect tab.texts(css("output")) == ["Ask for more"]
  expect tab.texts(css(".possibilities code")) == ["260408", "260418", "260428"]
  expect tab.texts(css(".possibilities strong")) == ["Covered", "Not covered", "Not covered"]
  expect tab.texts(css(".fit"))[..4] == ["fits", "fits", "can't tell", "doesn't fit"]
  tab.type("Batch A: Date to", "")
  tab.type("Batch A: Date to", "2026-04-28")
  expect tab.texts(css("output")) == ["Covered"]
}

fn reason_for(tab: BrowserTab, code: Str) -> Text {
  tab.type("Try a code", code)
  tab.texts(css(".reason")).join(" ")
}

test "a heater is closest to the batch of its own model, or else to one with its date" {
  tab = open_with_saved(heaters(), "/?screen=recall")
  for (code, reason) in [
    ("H20-260331", "It's closest to Batch B, which doesn't include Date 31 Mar 2026."),
    ("H30-260816", "It's closest to Batch C, which doesn't include Date 16 Aug 2026."),
    // This is only a day past Batch A, but two lines of that batch don't fit.
    ("H20-261001", "It's closest to Batch B, which doesn't include Date 1 Oct 2026."),
    ("H40-260713", "It's closest to Batch A, which doesn't include Model H40."),
  ] {
    expect reason_for(tab, code) == reason
  }
}

test "a lot is closest to the nearest range, or to the earlier of two that are as near" {
  tab = open_with_saved(ladders(), "/?screen=recall")
  for (letter, lots) in [
    ("A", "099 200 299"),
    ("B", "300 399 451 575"),
    ("C", "576 699 721"),
  ] {
    for lot in lots.words() {
      expect reason_for(tab, lot)
        == "It's closest to Batch {letter}, which doesn't include Lot {lot}."
    }
  }
}

test "a kettle that isn't covered is told the line or the exception that spares it" {
  tab = open_tab("/?screen=recall")
  expect reason_for(tab, "K20-LD-260418-1")
    == "It's closest to Batch A, which doesn't include Date 18 Apr 2026."
  expect reason_for(tab, "K20-LD-260320-5") == "It fits Batch A, but Exception A1 takes it out."
}

test "an oat bar's gap is decided just when all that it could hide agree" {
  tab = open_tab("/?screen=recall")
  for step in ["Start from", "The oat bar sample"] { tab.click(step) }
  expect tried(tab, "26020 D ?N 465") == "Ask for more"
  expect tab.texts(css(".possibilities li > *"))
    == ["CN", "Cinnamon", "Covered", "HN", "Honey", "Not covered"]
  for code in ["26020 B ?N 465", "26020 D C? 465"] { expect tried(tab, code) == "Covered" }
  expect tried(tab, "26020 D HN ???") == "Not covered"
  expect tab.texts(css(".possibilities li > *")) == ["001 to 850", "Not covered"]
}
