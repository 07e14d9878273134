// I, İ, ı and i are one letter in a name, whenever its record, its rename or its file was saved.
import json
import test_tabs { css, open_tab }
import unicode
import ../earlier { ayse, ayse_in_capitals, careful, careless, earlier_file, opened_on }
import ../rules/agents { settled }
import ../rules/renaming { Naming }
import ../steps {
  add_results, answer_rightly, clear_a_recall, hold_on, open_report, rename, reported, sign_in,
  standings, start_as, status, team_at,
}

with test_tabs

test "capitals don't get a Turkish name out of a hold, and nobody else can take them" {
  set_time_limit(120s)
  tab = sign_in(ayse)
  clear_a_recall(tab)
  tab.click("Switch agent")
  start_as(tab, ayse_in_capitals)
  answer_rightly(tab, 45)
  report = open_report()
  expect report.texts(css(".agent b")) == [ayse] and status(report) == "On hold"
  _ = sign_in("Bo")
  expect rename(report, "Bo", ayse_in_capitals).starts_with("That is {ayse}'s name.")
}

test "İpek and ipek are one agent" {
  answer_rightly(sign_in("İpek"), 1)
  answer_rightly(sign_in("ipek"), 1)
  expect reported() == ["İpek,In training,2"]
}

test "earlier records under both are one agent, whose hold has all its calls to go" {
  (ago, left) = each((10m, "20 more calls and 50 minutes."), (3h, "20 more calls."))
  tab = opened_on([settled(careless(ayse, ago)), settled(careful(ayse_in_capitals, 45, 1m))])
  for _ in 0..2 {
    expect reported() == ["{ayse_in_capitals},On hold,48"]
    expect hold_on(open_report(), ayse_in_capitals) == left
    _ = sign_in(ayse)  // This saves the join.
    tab.reload()
  }
}

test "so are earlier files, in either order" {
  var files = [
    earlier_file([careless(ayse, 10m)]),
    earlier_file([careful(ayse_in_capitals, 45, 1m)]),
  ]
  is_reversed = each(true, false)
  if is_reversed { files.reverse() }
  report = team_at("supervisor")
  for file in files { _ = add_results(report, file) }
  expect standings(report) == ["{if is_reversed { ayse_in_capitals } else { ayse }},On hold,48"]
}

test "one desk's earlier file with both has the hold that the desk has, however often it's added" {
  (file, report) =
    (earlier_file([careless(ayse, 3h), careful(ayse_in_capitals, 45, 1m)]), team_at("far"))
  for news in ["48 new answers", "nothing was new"] {
    expect add_results(report, file) == "{ayse}: {news}."
    expect standings(report) == ["{ayse},On hold,48"]
    expect hold_on(report, ayse) == "20 more calls."
  }
}

// A rename as it was saved, with keys that told those letters apart.
fn renamed_earlier(from: Str, to: Str) -> Naming {
  Naming { name: to, given_at: Clock.now() - 5m, keys: [from, to].map(unicode.name_key) }
}

type Place = apart | in_the_record | in_a_file

test "an earlier rename from or to such a name reaches the hold, wherever it's kept" {
  set_time_limit(120s)
  (from, to) = each((ayse, "Ayşe Demir"), ("Ayse", ayse))
  (naming, place) = (renamed_earlier(from, to), Place.all[each(0..Place.all.size)])
  var agent = settled(careless(from, 10m))
  if place != :apart { agent.naming = naming }
  tab = opened_on(
    [settled(careful(ayse_in_capitals, 45, 1m))] + if place == :in_a_file { [] } else { [agent] }
  )
  if place == :apart {
    tab.store(:unsent, "naming/{naming.keys[0]}", json.encode(naming))
  }

  if place == :in_a_file { _ = add_results(open_report(), earlier_file([agent])) }

  for name in [ayse_in_capitals, from, to] {
    expect reported() == ["{to},On hold,48"] and status(sign_in(name)) == "On hold"
  }
}

test "a name that such an agent was given by mistake earlier is let go, if it was never used" {
  tab = opened_on([careful(ayse, 2, 1h), careful("Bo", 1, 1h)])
  naming = renamed_earlier(ayse, "Bo Berg")
  tab.store(:unsent, "naming/{naming.keys[0]}", json.encode(naming))
  tab.click("Team")
  expect rename(tab, "Bo Berg", ayse) == "" and rename(tab, "Bo", "Bo Berg") == ""
  expect reported() == ["{ayse},In training,2", "Bo Berg,In training,1"]
}
