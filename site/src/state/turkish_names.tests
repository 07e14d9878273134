// I, İ, ı and i are one letter in a name, whenever its record, its rename or its file was saved.
import json
import test_tabs { BrowserTab, TestFile, css, open_tab }
import unicode
import ../rules/agents { Agent, settled }
import ../rules/renaming { Naming }
import ../rules/results { Results }
import ../steps {
  add_results, answer_rightly, clear_a_recall, downloaded, hold_on, rename, sign_in, start_as,
  team_at,
}
import ./names { careful, careless, opened_on, reported, rows_in, status }

with test_tabs

const lower = "Ayşe Yıldız"
const capitals = "AYŞE YILDIZ"

test "capitals don't get a Turkish name out of a hold, and nobody else can take them" {
  set_time_limit(120s)
  tab = sign_in(lower)
  clear_a_recall(tab)
  tab.click("Switch agent")
  start_as(tab, capitals)
  answer_rightly(tab, 45)
  report = open_tab("/?screen=team")
  expect report.texts(css(".agent b")) == [lower] and status(report) == "On hold"
  _ = sign_in("Bo")
  expect rename(report, "Bo", capitals).starts_with("That is {lower}'s name.")
}

test "İpek and ipek are one agent" {
  answer_rightly(sign_in("İpek"), 1)
  answer_rightly(sign_in("ipek"), 1)
  expect reported() == ["İpek: In training, 2"]
}

test "earlier records under both are one agent, whose hold has all its calls to go" {
  (ago, left) = each((10m, "20 more calls and 50 minutes."), (3h, "20 more calls."))
  tab = opened_on([settled(careless(lower, ago)), settled(careful(capitals, 45, 1m))])
  for _ in 0..2 {
    expect reported() == ["{capitals}: On hold, 48"]
    expect hold_on(open_tab("/?screen=team"), capitals) == left
    _ = sign_in(lower)  // This saves the join.
    tab.reload()
  }
}

fn file_of(everyone: [Agent]) -> TestFile {
  text = results.write(everyone.map(agent => Results.of(settled(agent))))
  TestFile { name: "earlier.json", body: text.bytes }
}

test "so are earlier files, in either order" {
  var files = [file_of([careless(lower, 10m)]), file_of([careful(capitals, 45, 1m)])]
  is_reversed = each(true, false)
  if is_reversed { files.reverse() }
  report = team_at("supervisor")
  for file in files { _ = add_results(report, file) }
  expect rows_in(report) == ["{if is_reversed { capitals } else { lower }}: On hold, 48"]
}

test "one desk's earlier file with both has the hold that the desk has, however often it's added" {
  (file, report) = (file_of([careless(lower, 3h), careful(capitals, 45, 1m)]), team_at("far"))
  for news in ["48 new answers", "nothing was new"] {
    expect add_results(report, file) == "{lower}: {news}."
    expect rows_in(report) == ["{lower}: On hold, 48"]
    expect hold_on(report, lower) == "20 more calls."
  }
}

// A rename as it was saved, with keys that told those letters apart.
fn renamed_earlier(from: Str, to: Str) -> Naming {
  Naming { name: to, given_at: Clock.now() - 5m, keys: [from, to].map(unicode.name_key) }
}

type Place = apart | in_the_record | in_a_file

test "an earlier rename from or to such a name reaches the hold, wherever it's kept" {
  set_time_limit(120s)
  (from, to) = each((lower, "Ayşe Demir"), ("Ayse", lower))
  (naming, place) = (renamed_earlier(from, to), Place.all[each(0..Place.all.size)])
  var agent = settled(careless(from, 10m))
  if place != :apart { agent.naming = naming }
  tab = opened_on(
    [settled(careful(capitals, 45, 1m))] + if place == :in_a_file { [] } else { [agent] }
  )
  if place == :apart {
    tab.store(:unsent, "naming/{naming.keys[0]}", json.encode(naming))
  }

  if place == :in_a_file { _ = add_results(open_tab("/?screen=team"), file_of([agent])) }
  for name in [capitals, from, to] {
    expect reported() == ["{to}: On hold, 48"] and status(sign_in(name)) == "On hold"
  }
}

test "a name that such an agent was given by mistake earlier is let go, if it was never used" {
  tab = opened_on([careful(lower, 2, 1h), careful("Bo", 1, 1h)])
  naming = renamed_earlier(lower, "Bo Berg")
  tab.store(:unsent, "naming/{naming.keys[0]}", json.encode(naming))
  tab.click("Team")
  expect rename(tab, "Bo Berg", lower) == "" and rename(tab, "Bo", "Bo Berg") == ""
  expect reported() == ["{lower}: In training, 2", "Bo Berg: In training, 1"]
}
