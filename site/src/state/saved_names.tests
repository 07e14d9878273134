// Renames that an earlier version of the page saved. report/rename.tests has those made today.
import json
import test_tabs
import unicode
import ../earlier { ayse, ayse_in_capitals, careful, careless, earlier_file, opened_on }
import ../rules/agents { Agent, settled }
import ../steps {
  add_results, answer_rightly, at_desk, downloaded, handed_in, open_report, rename, reported,
  sign_in, status, team_at,
}

with test_tabs

// A rename as it was saved, with keys that told the kinds of i apart.
fn renamed_earlier(from: Str, to: Str) -> Naming {
  Naming { name: to, given_at: Clock.now() - 5m, keys: [from, to].map(unicode.name_key) }
}

type Place = apart | in_the_record | in_a_file

test "an earlier rename from or to a Turkish name reaches the hold, wherever it's kept" {
  set_time_limit(120s)
  (from, to) = each((ayse, "Ayşe Demir"), ("Ayse", ayse))
  (naming, place) = (renamed_earlier(from, to), Place.all[each(0..Place.all.size)])
  var agent = settled(careless(from, 10m))
  if place != :apart { agent.naming = naming }
  tab = opened_on(
    [settled(careful(ayse_in_capitals, 45, 1m))] + if place == :in_a_file { [] } else { [agent] }
  )
  if place == :apart {
    tab.store(:unsent, "naming/{naming.keys[0]}", json.encode(naming))
  }

  if place == :in_a_file { _ = add_results(open_report(), earlier_file([agent])) }

  for name in [ayse_in_capitals, from, to] {
    expect reported() == ["{to},On hold,48"] and status(sign_in(name)) == "On hold"
  }
}

test "a name that Ayşe was given by mistake earlier is let go, if it was never used" {
  tab = opened_on([careful(ayse, 2, 1h), careful("Bo", 1, 1h)])
  naming = renamed_earlier(ayse, "Bo Berg")
  tab.store(:unsent, "naming/{naming.keys[0]}", json.encode(naming))
  tab.click("Team")
  expect rename(tab, "Bo Berg", ayse) == "" and rename(tab, "Bo", "Bo Berg") == ""
  expect reported() == ["{ayse},In training,2", "Bo Berg,In training,1"]
}

test "a blank rename that was saved earlier doesn't have the desk's own files refused" {
  (bo, report) = (at_desk("desk", "Bo"), team_at("desk"))
  answer_rightly(bo, 2)
  _ = rename(report, "Bo", "Bo Berg")
  sound = handed_in(bo)
  blank = `{"name":" ","given_at":"2028-01-01T00:00:00.000Z","keys":["bo","bo berg",""]}`
  bo.store(:unsent, "naming/bo", blank)
  var record = json.decode<Agent>(bo.stored_file("agents/bo")?.text() else "")
  record.naming = json.decode<Naming>(blank)
  bo.store_file("agents/bo", json.encode(record).bytes)
  expect add_results(team_at("supervisor"), downloaded(report, "Download results"))
    == "bo berg: 2 new answers."
  expect add_results(report, sound) == "Bo Berg: no new answers. bo berg is now called Bo Berg."
}
