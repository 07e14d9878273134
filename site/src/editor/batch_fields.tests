import random
import test_tabs { BrowserTab, css, open_tab }
import ../rules/samples
import ../rules/sharing
import ../rules/drafts { BatchDraft, Draft, LimitDraft, RuleDraft }
import ../steps { open_recall, tried }

with test_tabs

fn pick(tab: BrowserTab, field: Str, typed: Str) {
  tab.type(field, typed)
  tab.click(css("[role=listbox] [role=option]"))
}

fn remove(tab: BrowserTab, name: Str) {
  tab.click("Remove {name}")
  tab.click("Remove")
}

fn terms(tab: BrowserTab) -> List<Text> { tab.texts(css(".batch h3, .batch h4, .batch dd > span")) }

test "a batch with an exception can be entered in place of the others" {
  tab = open_tab("/?screen=recall")
  tab.click("Add a batch")
  expect tab.texts(css(".problems li")) == ["Batch C: limit at least one segment."]
  pick(tab, "Batch C: Model", "trav")
  tab.type("Batch C: Date from", "2026-08-03")
  tab.type("Batch C: Date to", "2026-08-03")
  tab.click("Add an exception to Batch C")
  tab.type("Exception C1: Line from", "2")
  tab.type("Exception C1: Line to", "3")
  remove(tab, "Batch A")
  remove(tab, "Batch A")
  expect tab.value("Exception A1: Line from") == "2"
  tab.click("Save recall")
  tab.visit("/")
  expect terms(tab) == ["Batch A", "K70 Travel", "3 Aug 2026", "Exception A1: but not if", "2 to 3"]
}

test "a code that's taken off its list has to be taken out of its batches too" {
  tab = open_tab("/?screen=recall")
  tab.type("Segment 2: codes", "LD Leeds\nLZ Linz")
  expect tab.texts(css(".problems li")) == ["Batch B, Plant: GZ isn't in the list."]
  tab.click("Remove: GZ")
  remove(tab, "Exception A1")
  expect terms(tab)[5..] == ["Batch B", "K28 Glass Pro", "LZ Linz", "1 Jun 2026 to 24 Jun 2026"]
}

test "a recall of everything has no edges, and isn't saved" {
  tab = open_tab("/?screen=recall")
  tab.click("Add a batch")
  tab.type("Batch C: Line from", "1")
  tab.type("Batch C: Line to", "6")
  tab.click("Save recall")
  expect tab.is_visible("Every code gets the same verdict, so there's nothing to drill.")
  expect tab.is_visible("Not saved yet")
}

test "a code that's typed but not picked is a limit all the same" {
  tab = open_tab("/?screen=recall")
  tab.type("Product", "Teapot")
  tab.type("Exception A1: Model", each("K26", "k26", "K26, k26"))
  if each(true, false) { tab.press("enter") } else { tab.focus("Product") }
  tab.click("Save recall")
  tab.visit("/")
  expect tab.texts(css(".exception dd")) == ["K26 Glass", "5 to 6"]
}

test "a search that's left in a field isn't taken for a blank" {
  tab = open_tab("/?screen=recall")
  tab.type("Product", "Teapot")
  tab.type("Exception A1: Model", "glass")
  tab.focus("Product")
  expect tab.texts(css(".problems li")) == ["Exception A1, Model: GLASS isn't in the list."]
  expect tab.is_disabled("Save recall")
}

fn with_plants(more: Str) -> BrowserTab {
  tab = open_tab("/?screen=recall")
  tab.type("Segment 2: codes", "LD Leeds\nLZ Linz\nGZ Graz\n{more}")
  tab
}

fn enter(tab: BrowserTab, field: Str, typed: Str) {
  tab.type(field, typed)
  tab.press("enter")
}

fn plants_in_batch_b(tab: BrowserTab) -> List<Text> { terms(tab)[9..terms(tab).size - 1] }

test "a plant's code and Enter gives that plant, though an earlier one's name has those letters" {
  tab = with_plants("LE Leicester")
  for typed in [each("LE", "le", "Leic"), "LE"] {
    enter(tab, "Batch B: Plant", typed)
    expect plants_in_batch_b(tab) == ["LZ Linz", "GZ Graz", "LE Leicester"]
  }

  tab.click("Save recall")
  expect tried(tab, "K28-LE-260610-2") == "Covered"
  expect tried(tab, "K28-LD-260610-2") == "Not covered"
}

test "while a whole code is typed, the arrows and the mouse can still pick another" {
  tab = with_plants("LE Leicester")
  tab.type("Batch B: Plant", "le")
  if each(true, false) {
    tab.click(css("[role=option]", text: "LD Leeds"))
  } else {
    while tab.texts(css("[role=option][aria-selected=true]")) != ["LD Leeds"] { tab.press("down") }
    tab.press("enter")
  }

  expect plants_in_batch_b(tab) == ["LD Leeds", "LZ Linz", "GZ Graz"]
}

test "a code that's pasted, or taken back to be corrected, is still that code after Enter" {
  tab = with_plants("LE")
  tab.paste("Batch B: Plant", "LE")
  tab.press("enter")
  expect plants_in_batch_b(tab) == ["LZ Linz", "GZ Graz", "LE"]
  tab.press("backspace")
  expect tab.value("Batch B: Plant") == "LE"
  tab.press("enter")
  expect plants_in_batch_b(tab) == ["LZ Linz", "GZ Graz", "LE"]
}

test "D and Enter gives Dayton, and not Bedford" {
  var draft = samples.oat_bars()
  draft.segments[1].choices = "B Bedford\nD Dayton"
  draft.batches[0].exceptions.clear()
  draft.batches[0].rule.limits.truncate(1)
  tab = open_file(draft)
  enter(tab, "Batch A: Plant", "D")
  expect terms(tab)[2..] == ["D Dayton"]
}

test "whatever the list's names, the codes that are entered in full are just those that are saved" {
  set_time_limit(120s)
  var rng = random.new(each(0..6))
  var codes: List<Text> = if rng.below(2) == 0 {
    ["A", "B", "C", "1"]
  } else {
    ["AA", "AB", "BA", "A1"]
  }

  rng.shuffle(edit codes)

  // Each name is made of other codes, or is just one of them, or is left out.
  lines = codes.map(code => "{code} {rng.sample(codes, rng.below(4)).join("").lower_ascii()}")
  var draft = samples.kettles(), wanted = Set<Text>()
  draft.segments[1].choices = lines.join("\n")
  draft.batches.truncate(1)
  draft.batches[0].rule.limits.truncate(1)
  tab = open_file(draft)
  for _ in 0..5 {
    code = codes[rng.below(codes.size)]
    typed = [code, code.lower_ascii(), " {code}", "{code.lower_ascii()} "][rng.below(4)]
    enter(tab, "Exception A1: Plant", typed)
    wanted.add(code)
    chips = tab.texts(css(".exception dd > span")).filter(term => term != "5 to 6")
    expect chips.map(chip => Text(chip.cut(' ').0)) == codes.filter(listed => wanted.has(listed))
  }

  tab.click("Save recall")
  saved = sharing.read(tab.stored(:unsent, "recall") else "") else panic("nothing was saved")
  expect Set.of(saved.batches[0].exceptions[0].limit_on(2).picked) == wanted
}

fn open_file(draft: Draft) -> BrowserTab {
  tab = open_tab("/?screen=recall")
  open_recall(tab, sharing.write(draft).bytes)
  tab
}

test "a code that a file picks twice is shown once, and one click takes it out" {
  var draft = samples.kettles()
  draft.batches.truncate(1)
  draft.batches[0].rule.limits[1].picked = ["LD", "LD", "LZ"]
  tab = open_file(draft)
  expect terms(tab)[3..6] == ["LD Leeds", "LZ Linz", "9 Mar 2026 to 17 Apr 2026"]
  expect tab.count("Remove: LD Leeds") == 1 and tab.count("Remove: LZ Linz") == 1
  tab.click("Remove: LD Leeds")
  expect terms(tab)[3..5] == ["LZ Linz", "9 Mar 2026 to 17 Apr 2026"]
  expect tab.count("Remove: LD Leeds") == 0 and tab.count("Remove: LZ Linz") == 1
}

test "however often a saved recall picks its codes, the form and the notice have each once" {
  set_time_limit(120s)
  var rng = random.new(each(1, 2, 3, 4)), draft = samples.kettles(), wanted = List<Text>()
  models: List<Text> = ["K20 Classic", "K26 Glass", "K28 Glass Pro", "K70 Travel"]
  var rules = List<RuleDraft>()
  for _ in 0..2 {
    picks = List.filled_by(rng.between(2, 7), _ => models[rng.below(4)])
    picked = picks.map(model => Text(model[..3]))
    rules.push(RuleDraft { limits: [LimitDraft { segment_id: 1, picked }] })
    wanted.append(models.filter(model => picks.has(model)))
  }

  draft.batches = [BatchDraft { rule: rules[0], exceptions: [rules[1]] }]
  tab = open_tab("/?screen=recall")
  tab.store(:unsent, "recall", sharing.write(draft))
  for model in models {
    expect tab.count("Remove: {model}") == wanted.count(one => one == model)
  }

  expect tab.texts(css(".batch dd > span")) == wanted
  tab.click("Drill")
  expect tab.texts(css(".batch dd > span")) == wanted
}
