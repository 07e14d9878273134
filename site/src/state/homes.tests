// Names that differ only in their spacing, or their kinds of i, are one agent, whenever their
// records were saved.
import json
import random
import test_tabs { BrowserTab, css, open_tab, wait }
import unicode
import ../earlier {
  ayse, ayse_in_capitals, careful, careless, opened_on, store_earlier, with_right_calls,
}
import ../rules/agents { settled }
import ../steps {
  answer_rightly, clear_a_recall, hold_on, open_report, play_until, rename, reported, sign_in,
  standings, start_as, status,
}

with test_tabs

test "a slip in the spacing of a name doesn't escape a hold" {
  tab = sign_in("Ada King")
  calls = play_until(tab, "Covered") + 1
  tab.click("Not covered")
  for name in ["Ada  King", "Ada\u{a0}King", "Ada Ki\u{200b}ng"] {
    tab.click("Switch agent")
    start_as(tab, name)
    expect status(tab) == "On hold" and reported() == ["Ada King,On hold,{calls}"]
  }

  _ = sign_in("AdaKing")
  expect reported() == ["AdaKing,Not started,0", "Ada King,On hold,{calls}"]
}

test "a name that prints nothing is refused" {
  tab = open_tab("/")
  tab.type("Your name", each("\u{200b}", " \u{2060}\u{a0}\u{ad} "))
  tab.press("enter")
  expect tab.is_disabled("Start taking calls")
}

test "records that were saved under two spacings are one agent, with the answers and the hold" {
  tab = opened_on([careful("Ada King", 45, 30m), careless("Ada  King", 10m)])
  expect reported() == ["Ada King,On hold,48"]
  tab.reload()
  expect reported() == ["Ada King,On hold,48"]
  tab.click("Carry on as Ada King")
  tab.reload()
  expect status(tab) == "On hold" and reported() == ["Ada King,On hold,48"]
}

const blanks: List<Text> = [
  " ", "\t", "\u{85}", "\u{a0}", "\u{1680}", "\u{2003}", "\u{2009}", "\u{2028}", "\u{202f}",
  "\u{2800}", "\u{3000}",
]

const unseen: List<Text> = [
  "\u{1}", "\u{7f}", "\u{ad}", "\u{34f}", "\u{180e}", "\u{200b}", "\u{200d}", "\u{200e}",
  "\u{202e}", "\u{2060}", "\u{3164}", "\u{fe0f}", "\u{feff}", "\u{fff9}", "\u{e0041}",
]

// "Zoë King", with a few of those wherever they wouldn't show.
fn respaced(edit rng: random.Rng) -> Text {
  var name = ""
  for piece in ["", "Zoe", "\u{308}", " ", "Ki", "ng", ""] {
    if piece == " " { name += blanks[rng.below(blanks.size)] } else { name += piece }
    fitting = if piece.is_blank() { blanks + unseen } else { unseen }
    if rng.below(2) == 0 { name += fitting[rng.below(fitting.size)] }
  }

  name
}

test "however a name is spaced, now or in a saved record, it's the agent who is on hold" {
  set_time_limit(120s)
  var rng = random.new(each(1, 2, 3))
  tab = opened_on([careless(respaced(edit rng), 10m), careful(respaced(edit rng), 4, 5m)])
  for _ in 0..8 {
    start_as(tab, respaced(edit rng))
    expect status(tab) == "On hold"
    tab.click("Switch agent")
  }

  expect reported() == ["Zoe\u{308} King,On hold,7"]
}

// Where a hold can be, other than plainly in a record.
type Trouble = off_the_team | stale_record | lost_note | damaged_record | both_damaged | only_a_note

test "wherever the hold of either spacing is kept, it's the joined agent's, and outlasts a save" {
  set_time_limit(120s)
  (held, ready) =
    each(("Ada King", "Ada  King"), ("Ada  King", "Ada King"), ("Ada\tKing", "Ada  King"))
  tab = opened_on([careless(held, 10m), careful(ready, 45, 5m)])
  (record, note) = ("agents/{unicode.name_key(held)}", "note/{unicode.name_key(held)}")
  trouble = Trouble.all[each(0..Trouble.all.size)]
  match trouble {
    :off_the_team => {
      var agent = careless(held, 10m)
      agent.is_on_team = false
      store_earlier(tab, agent)
    }
    :stale_record | :lost_note => {
      var agent = careful(held, 2, 11m)
      agent.expects_note = true
      tab.store_file(record, json.encode(agent).bytes)
    }
    :damaged_record | :both_damaged => tab.store_file(record, "[".bytes)
    :only_a_note => tab.store_file(record, none)
  }

  if trouble is :lost_note | :both_damaged { tab.store(:local, note, none) }
  report = open_report()
  expect status(report) == "On hold"
  start_as(tab, ready)
  report.reload()
  expect [tab, report].map(status) == ["On hold", "On hold"] and report.count(css(".alert")) == 0
}

test "calls under another spacing haven't worked off a hold, which lifts after those it had left" {
  set_time_limit(120s)
  (held, ready) = each(("Ada King", "Ada  King"), ("Ada  King", "Ada King"))
  agent = with_right_calls(careless(held, 5h), 12, 4h)
  tab = opened_on([agent, careful(ready, 45, 2h)])
  expect reported() == ["Ada King,On hold,60"]
  start_as(tab, ready)
  expect tab.has_text(css(".next-step"), "The hold lifts after 8 more calls.")
  answer_rightly(tab, 7)
  tab.reload()
  expect status(tab) == "On hold"
  answer_rightly(tab, 1)
  expect reported() == ["Ada King,Ready,68"]
}

type Move = sign_in | answer | save_again | reload | look_away | leave_team

test "whichever saves fail as two tabs join an agent's records, the hold and the answers stay" {
  set_time_limit(120s)
  var rng = random.new(each(1, 2, 3, 4, 5, 6))
  var names: List<Text> = ["Ada King", "Ada  King", "Ada\u{a0}King"]
  rng.shuffle(edit names)
  earlier = [careless(names[0], 5h), careful(names[1], 45, 2h), careful(names[2], 2, 1h)]
  (tabs, report) = ([opened_on(earlier), open_tab("/")], open_report())
  for turn in 0..10 {
    tab = tabs[rng.below(2)]
    tab.set_storage_full(turn == 0 or rng.below(2) == 0)
    if tab.is_visible("Your name") { start_as(tab, names[rng.below(3)]) }
    match Move.all[rng.below(Move.all.size)] {
      :sign_in => tab.click("Switch agent")
      :answer => if tab.is_enabled("Covered") { answer_rightly(tab, 1) }
      :save_again => if tab.is_visible("Try saving again") { tab.click("Try saving again") }
      :reload => tab.reload()
      :look_away => {
        tab.hide()
        tab.show()
      }
      :leave_team => for step in ["Team", "Ada King", "Take off the team", "Undo", "Drill"] {
        tab.click(step)
      }
    }

    tab.set_storage_full(false)
    wait(1s)
    for shown in tabs.map(status) { expect shown == "" or shown == "On hold" }
    [row] = standings(report) else panic("Team doesn't have just one row")
    expect row.strip_prefix("Ada King,On hold,")?.to_int() is some(calls) and calls >= 50
  }
}

test "a join that couldn't be saved keeps its hold when the tab looks at the disk again" {
  (held, ready) = each(("Ada King", "Ada  King"), ("Ada  King", "Ada King"))
  tab = opened_on([careless(held, 5h), careful(ready, 45, 2h)])
  tab.set_storage_full(true)
  start_as(tab, "Ada King")
  tab.hide()
  tab.show()
  tab.set_storage_full(false)
  tab.click("Try saving again")
  expect tab.has_text(css(".next-step"), "20 more calls")
  expect reported() == ["Ada King,On hold,48"]
}

test "joining brings no hold, even if it can't be saved, and an agent who is seated stays so" {
  tab = opened_on([careful("Ada  King", 45, 2h), careful("Ada\u{a0}King", 2, 1h)])
  tab.store(:session, "seat", `"ada  king"`)
  is_full = each(true, false)
  tab.set_storage_full(is_full)
  for _ in 0..2 {
    tab.reload()
    expect status(tab) == "Ready" and tab.is_enabled("Covered") != is_full
    expect reported() == ["Ada King,Ready,47"]
  }

  expect (tab.stored_file("agents/ada  king") is none) != is_full
}

test "a joined agent is on the team if any spacing was, and leaves it as one" {
  var earlier = [careful("Ada King", 1, 2h), careful("Ada  King", 2, 1h)]
  earlier[each(0, 1)].is_on_team = false
  tab = opened_on(earlier)
  expect reported() == ["Ada King,In training,3"]
  for step in ["Team", "Ada King", "Take off the team"] { tab.click(step) }
  tab.reload()
  expect tab.is_visible("Nobody is on the team yet")
}

test "an old record whose name prints nothing seats nobody, and can be taken off the team" {
  tab = opened_on([careful("\u{200b}", 2, 1h)])
  expect tab.is_visible("Your name") and tab.count(css(".returning")) == 0
  expect reported() == [",In training,2"]
  tab.click("Team")
  tab.click(css("a.agent"))
  tab.click("Take off the team")
  tab.reload()
  expect tab.is_visible("Nobody is on the team yet")
}

test "an old record's hold stays as it was when its answers are stamped, even if storage is full" {
  agent = with_right_calls(careless("Ada", 50m), 12, 3h)
  tab = opened_on([agent])
  tab.set_storage_full(each(true, false))
  for _ in 0..2 {
    if tab.is_visible("Your name") { start_as(tab, "Ada") }
    expect tab.has_text(css(".next-step"), "after 8 more calls and 10 minutes.")
    expect reported() == ["Ada,On hold,15"]
    tab.reload()
  }
}

test "an old record keeps its hold as it was if its note has been stamped, but it hasn't" {
  agent = with_right_calls(careless("Ada", 50m), 12, 3h)
  tab = opened_on([agent])
  old_record = tab.stored_file("agents/ada")?.body
  start_as(tab, "Ada")
  tab.store_file("agents/ada", old_record)
  expect tab.has_text(css(".next-step"), "after 8 more calls and 10 minutes.")
}

// Ada's old record has been stamped by her signing in, and then a tab from before spacings were
// joined saves her right calls under two spaces.
fn joined_after_stamping(calls_since: Int) -> BrowserTab {
  agent = with_right_calls(careless("Ada Lee", 3h), calls_since, 2h)
  tab = opened_on([agent])
  start_as(tab, "Ada Lee")
  expect status(tab) == "On hold"
  store_earlier(tab, careful("Ada  Lee", 45, 1h))
  tab
}

test "calls under another spacing don't work off a clearing that's been stamped" {
  set_time_limit(120s)
  tab = joined_after_stamping(0)
  for _ in 0..2 {
    tab.reload()
    expect reported() == ["Ada Lee,On hold,48"] and tab.name_of(css("#call")) == "Call 49"
    expect tab.has_text(css(".next-step"), "The hold lifts after 20 more calls.")
    tab.click("Switch agent")
    start_as(tab, "Ada Lee")  // This saves the join.
  }

  report = open_tab("/?screen=team&agent=Ada Lee")
  expect report.texts(css(".mistakes li > span")) == ["Said “Not covered”. It was “Covered”."]
  answer_rightly(tab, 19)
  expect tab.has_text(css(".next-step"), "The hold lifts after 1 more call.")
  answer_rightly(tab, 1)
  expect reported() == ["Ada Lee,Ready,68"]
}

test "that hold has just the calls that it had left, even if the join can't be saved" {
  tab = joined_after_stamping(12)
  is_note_saved = each(true, false)
  (record, other) = (tab.stored_file("agents/ada lee"), tab.stored_file("agents/ada  lee"))
  tab.set_storage_full(not is_note_saved)
  tab.click("Hand in my results")
  tab.set_storage_full(false)
  tab.store_file("agents/ada lee", record?.body)
  tab.store_file("agents/ada  lee", other?.body)
  tab.reload()
  expect reported() == ["Ada Lee,On hold,60"]

  // A note that couldn't be saved is removed, which counts as a new clearing.
  left = if is_note_saved { "8 more calls." } else { "20 more calls and 60 minutes." }
  expect tab.has_text(css(".next-step"), "The hold lifts after {left}")
}

test "nor do they work off a clearing that only the agent's note still has" {
  tab = joined_after_stamping(0)
  tab.store_file("agents/ada lee", "[".bytes)
  for _ in 0..2 {
    expect reported() == ["Ada Lee,On hold,46"]
    expect sign_in("Ada Lee").has_text(css(".next-step"), "The hold lifts after 20 more calls.")
  }
}

test "that hold travels, and its clearing counts once if it was handed in before the join" {
  tab = opened_on([careless("Ada Lee", 3h)])
  start_as(tab, "Ada Lee")
  tab.click("Hand in my results")
  store_earlier(tab, careful("Ada  Lee", 45, 1h))
  wait(2s)
  tab.click("Hand in my results")
  supervisor = open_tab("/?screen=team", browser: "supervisor")
  (order, news) = each(
    ([0, 1], ["45 new answers", "3 new answers"]),
    ([1, 0], ["nothing was new", "48 new answers"]),
  )
  for at in order {
    supervisor.add_file("{at}.json", "application/json", tab.downloads()[at].body)
    supervisor.type(css("input[type=file]"), "{at}.json")
  }

  expect supervisor.texts(css(".outcome")) == news.map(text => "Ada Lee: {text}.")
  expect standings(supervisor) == ["Ada Lee,On hold,48"]
  supervisor.click("Ada Lee")
  expect supervisor.has_text(css(".next-step"), "The hold lifts after 20 more calls.")
}

test "an old record can be renamed, however it was spaced, and keeps its calls and its hold" {
  old_names = each(["Ada  Le", "Ada\tLe"], ["\u{200b}", "\t"])
  tab = opened_on([careless(old_names[0], 3h), careful(old_names[1], 45, 1h)])
  report = open_report()
  report.click(css("a.agent"))
  report.click("Rename")
  report.type("Name", "Ada Lee")
  report.click("Save name")
  expect reported() == ["Ada Lee,On hold,48"] and tab.is_visible("Your name")
  start_as(tab, "ada lee")
  answer_rightly(tab, 1)
  expect tab.has_text(css(".next-step"), "19 more calls.") and reported() == ["Ada Lee,On hold,49"]
}

test "capitals don't get a Turkish name out of a hold, and nobody else can take them" {
  set_time_limit(120s)
  tab = sign_in(ayse)
  clear_a_recall(tab)
  tab.click("Switch agent")
  start_as(tab, ayse_in_capitals)
  answer_rightly(tab, 45)
  report = open_report()
  expect report.texts(css(".agent b")) == [ayse] and status(report) == "On hold"
  _ = sign_in("Bo")
  expect rename(report, "Bo", ayse_in_capitals).starts_with("That is {ayse}'s name.")
}

test "İpek and ipek are one agent" {
  answer_rightly(sign_in("İpek"), 1)
  answer_rightly(sign_in("ipek"), 1)
  expect reported() == ["İpek,In training,2"]
}

test "earlier records under two kinds of i are one agent, whose hold has all its calls to go" {
  (ago, left) = each((10m, "20 more calls and 50 minutes."), (3h, "20 more calls."))
  tab = opened_on([settled(careless(ayse, ago)), settled(careful(ayse_in_capitals, 45, 1m))])
  for _ in 0..2 {
    expect reported() == ["{ayse_in_capitals},On hold,48"]
    expect hold_on(open_report(), ayse_in_capitals) == left
    _ = sign_in(ayse)  // This saves the join.
    tab.reload()
  }
}
