import test_tabs { css, open_tab }
import ../rules/building { build }
import ../rules/fixtures { heaters }
import ../rules/readings
import ../rules/sharing
import ../rules/verdicts { decide }
import ../steps { code_on_label, next_call, open_with_saved, right_answer, sign_in, start_as }

with test_tabs

test "after each call, the debrief shows its twin or what its gap could hide" {
  set_time_limit(120s)
  tab = sign_in("Ada")
  var picks = Set<Text>()
  while tab.texts(css(".standing")) != ["Ready"] {
    (code, answer) = (code_on_label(tab), right_answer(tab))
    expect tab.count(css(".fit")) == 0
    tab.click(answer)
    expect tab.count(css(".fit")) == 7
    expect tab.count(css(".fit-unknown")) > 0 or answer != "Ask for more"
    if code.has('?') {
      shown = Set.of(tab.texts(css(".possibilities strong"))).keys()
      expect if answer == "Ask for more" { shown.size == 2 } else { shown == [answer] }
    } else if ["K20-LD", "K26-LD"].has(code[..6]) and code.ends_with("-6") {
      // No line comes after the last of Exception A1, so there's no twin.
      expect tab.count(css(".twins")) == 0
      expect tab.texts(css(".reason")) == [
        "It fits Batch A, but Exception A1 takes it out. Exception A1's Line range is 5 to 6, and both ends are included.",
      ]
    } else if tab.has_text(css(".reason"), "list includes") {
      (batch, line, pick) = if code.starts_with("K28") {
        ("Batch B", "Plant", code[4..6])
      } else {
        ("Batch A", "Model", code[..3])
      }

      expect tab.texts(css(".reason"))
        == ["It fits every line of {batch}. {batch}'s {line} list includes {pick}."]
      picks.add(pick)
    } else {
      verdicts = tab.texts(css(".twins strong"))
      expect tab.texts(css(".twins code"))[0] == code
      expect verdicts[0] == answer and verdicts[1] != answer
    }

    next_call(tab)
  }

  expect picks.keys().sorted() == ["GZ", "K20", "K26", "LZ"]
}

test "an agent who clears the last lot that was made is told that its range includes it" {
  tab = open_tab("/?screen=recall")
  for step in ["Start from", "A blank recall", "Add a number"] { tab.click(step) }
  for (field, typed) in [
    ("Product", "Ladder"), ("Segment 1 (number)", "Lot"),
    ("Segment 1: lowest", "001"), ("Segment 1: highest", "199"),
    ("Batch A: Lot from", "100"), ("Batch A: Lot to", "199"),
  ] {
    tab.type(field, typed)
  }

  tab.click("Save recall")
  expect tab.is_visible("Saved. The drill has 7 checks.")
  tab.click("Drill")
  start_as(tab, "Ada")
  while code_on_label(tab) != "199" {
    tab.click("Covered")
    next_call(tab)
  }

  tab.click("Not covered")
  expect tab.texts(css(".standing, .debrief h2, .reason")) == [
    "On hold",
    "You cleared a recalled product.",
    "It fits every line of Batch A. Batch A's Lot range is 100 to 199, and both ends are included.",
  ]
}

test "until an agent is ready on the heaters, each closest batch is the one with the twin's model" {
  set_time_limit(120s)
  (tab, recall) = (open_with_saved(heaters(), "/"), build(heaters()))
  start_as(tab, "Ada")
  var debriefs = List<Text>()
  while tab.texts(css(".standing")) != ["Ready"] {
    tab.click(decide(recall, readings.parse(recall, code_on_label(tab))).label)
    reason = tab.texts(css(".reason"))[0]
    if reason.contains("closest") {
      [code, twin] = tab.texts(css(".twins code")) else panic("no twin is shown")
      letter = match twin[..3] {
        "H10" => "A"
        "H20" => "B"
        else => "C"
      }

      line = if code[..3] == twin[..3] { "Date " } else { "Model {code[..3]}." }
      expect reason.starts_with("It's closest to Batch {letter}, which doesn't include {line}")
      debriefs.push("{code} {twin} {reason}")
    }

    next_call(tab)
  }

  expect debriefs.has(
    "H20-260331 H20-260401 It's closest to Batch B, which doesn't include Date 31 Mar 2026."
  )

  // Only the twin tells this batch from Batch A, whose dates take in all of its own.
  expect debriefs.any(shown => shown.contains("Batch C, which doesn't include Model"))
}

test "each code that an exception picks has a check, whose debrief names it" {
  set_time_limit(120s)
  tab = open_tab("/?screen=recall")
  tab.click("Add an exception to Batch B")
  for plant in ["LZ", "GZ"] {
    tab.type("Exception B1: Plant", plant)
    tab.press("enter")
  }

  for end in ["from", "to"] { tab.type("Exception B1: Line {end}", "2") }
  tab.click("Save recall")
  expect tab.is_visible("Saved. The drill has 40 checks.")
  tab.click("Drill")
  start_as(tab, "Ann")
  expect open_tab("/?screen=team&agent=Ann")
      .texts(css(".edges li"))
      .filter(check => check.starts_with("Exception B1: Plant"))
    == [
      "Exception B1: Plant LZ Not covered (not tried yet)",
      "Exception B1: Plant GZ Not covered (not tried yet)",
    ]

  recall = build(sharing.read(tab.stored(:unsent, "recall") else "") else panic("it wasn't saved"))
  var reasons = List<Text>()
  while not tab.is_visible("Ready") {
    code = code_on_label(tab)
    tab.click(decide(recall, readings.parse(recall, code)).label)
    reasons.append(tab.texts(css(".reason")))
    next_call(tab)
  }

  expect reasons.has(
    "It fits Batch B, but Exception B1 takes it out. Exception B1's Plant list includes LZ."
  )
}
