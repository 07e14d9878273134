import test_tabs { css, open_tab }
import ../steps { code_on_label, next_call, sign_in }

with test_tabs

test "a recall that's entered from nothing is the one that's drilled" {
  tab = sign_in("Ada")
  tab.click("Recall")
  tab.click("Start from")
  tab.click("A blank recall")
  tab.type("Product", "Ladder")
  tab.click("Add a number")
  tab.type("Segment 1 (number)", "Serial")
  tab.type("Segment 1: lowest", "1")
  tab.type("Segment 1: highest", "999999999999")
  tab.type("Batch A: Serial from", "5000")
  tab.type("Batch A: Serial to", "700000000123")
  tab.click("Save recall")
  tab.click("Drill")
  for _ in 0..12 {
    code = code_on_label(tab)
    tab.click("Covered")
    if not code.has('?') {
      is_inside = ["000000005000", "700000000123"].has(code)
      expect is_inside or ["000000004999", "700000000124"].has(code)
      expect tab.is_visible("Right. That one is recalled.") == is_inside
    }

    next_call(tab)
  }
}

test "a downloaded recall opens on another computer, which asks before it drops unsaved work" {
  tab = open_tab("/?screen=recall")
  tab.click("Start from")
  tab.click("The oat bar sample")
  tab.click("Download")

  other = open_tab("/?screen=recall", browser: "other")
  other.type("Product", "Teapot")
  other.add_file("recall.json", "application/json", tab.downloads()[0].body)
  other.type(css("input[type=file]"), "recall.json")
  other.click("Replace")
  expect other.texts(css(".batch dd"))[0] == "15 Dec 2025 (day 349) to 20 Jan 2026 (day 20)"
}

test "a file that isn't a recall changes nothing" {
  tab = open_tab("/?screen=recall")
  tab.add_file("notes.json", "application/json", "[1, 2]".bytes)
  tab.type(css("input[type=file]"), "notes.json")
  expect tab.is_visible("That file isn't a recall from this page.") and tab.is_disabled("Discard")
}

test "if the saved recall is damaged, the editor says that it's showing the sample" {
  tab = open_tab("/?screen=recall")
  expect tab.count(css(".alert")) == 0
  tab.store(:unsent, "recall", `{"product":"Ladder","segments":[],"batches":[]}`)
  tab.reload()
  expect tab.has_text(css(".alert"), "couldn't be read")
    and tab.is_visible("Brightwell electric kettle")
}
