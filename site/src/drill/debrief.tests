import test_tabs { css, open_tab }
import ../steps { code_on_label, next_call, right_answer, sign_in, start_as }

with test_tabs

test "after each call, the debrief shows its twin or what its gap could hide" {
  tab = sign_in("Ada")
  for _ in 0..15 {
    (code, answer) = (code_on_label(tab), right_answer(tab))
    expect tab.count(css(".fit")) == 0
    tab.click(answer)
    expect tab.count(css(".fit")) == 7
    expect tab.count(css(".fit-unknown")) > 0 or answer != "Ask for more"
    if code.has('?') {
      shown = Set.of(tab.texts(css(".possibilities strong"))).keys()
      expect if answer == "Ask for more" { shown.size == 2 } else { shown == [answer] }
    } else if ["K20-LD", "K26-LD"].has(code[..6]) and code.ends_with("-6") {
      // No line comes after the last of Exception A1, so there's no twin.
      expect tab.count(css(".twins")) == 0
      expect tab.texts(css(".reason")) == [
        "It fits Batch A, but Exception A1 takes it out. Exception A1's Line range is 5 to 6, and both ends are included.",
      ]
    } else {
      verdicts = tab.texts(css(".twins strong"))
      expect tab.texts(css(".twins code"))[0] == code
      expect verdicts[0] == answer and verdicts[1] != answer
    }

    next_call(tab)
  }
}

test "an agent who clears the last lot that was made is told that its range includes it" {
  tab = open_tab("/?screen=recall")
  for step in ["Start from", "A blank recall", "Add a number"] { tab.click(step) }
  for (field, typed) in [
    ("Product", "Ladder"), ("Segment 1 (number)", "Lot"),
    ("Segment 1: lowest", "001"), ("Segment 1: highest", "199"),
    ("Batch A: Lot from", "100"), ("Batch A: Lot to", "199"),
  ] {
    tab.type(field, typed)
  }

  tab.click("Save recall")
  expect tab.is_visible("Saved. The drill has 7 checks.")
  tab.click("Drill")
  start_as(tab, "Ada")
  while code_on_label(tab) != "199" {
    tab.click("Covered")
    next_call(tab)
  }

  tab.click("Not covered")
  expect tab.texts(css(".standing, .debrief h2, .reason")) == [
    "On hold",
    "You cleared a recalled product.",
    "It fits every line of Batch A. Batch A's Lot range is 100 to 199, and both ends are included.",
  ]
}
