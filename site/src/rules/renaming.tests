import ./fixtures { noon }

type Letter = Int where 0 <= it <= 6

fn name_of(letter: Letter) -> Text { "ABCDEFG"[letter..letter + 1] }

test "names are one agent's just when a chain of renames links them, who has the latest" (
  renames: List<(Letter, Letter)>,
) {
  var saved = List<Naming>(), group = List.filled_by(7, letter => letter)
  for at, (from, to) in renames.first_items(8) {
    saved.push(Naming {
      name: name_of(to),
      given_at: noon + 1m * at,
      keys: [key_of(name_of(from))],
    })

    (kept, lost) = (group[from], group[to])
    group = group.map(it => if it == lost { kept } else { it })
  }

  for directory in [Directory.of(saved), Directory.of(saved.reversed())] {
    for one in 0..7 {
      latest = renames.first_items(8).last_where(((_, to)) => group[to] == group[one])
      key = key_of(name_of(one))
      expect directory.naming_of(key)?.name == latest.map(((_, to)) => name_of(to))
      for other in 0..7 {
        is_same = directory.home_of(key) == directory.home_of(key_of(name_of(other)))
        expect is_same == (group[one] == group[other])
      }
    }
  }
}

test "a rename replaces one from a clock that was ahead" {
  ahead = Naming { name: "Bo Burg", given_at: noon + 999h, keys: ["bo", "bo burg"] }
  mended = Directory.of([ahead]).renamed("bo", "Bo Berg", ahead.keys, noon)
  expect Directory.of([ahead, mended]).naming_of("bo burg")?.name == "Bo Berg"
}

test "a sample agent can't be renamed under a name that they were given earlier, at any desk" {
  keys: List<Text> = each(["priya sample", "ann lee"], ["ann lee", "priya sample"])
  directory = Directory.of([Naming { name: "Ann Lee", given_at: noon, keys }])
  expect directory.renamed(keys[0], "Cy", keys, noon) fails Refusal.sample_agent
}

test "a sample's name that was given to someone earlier can be taken back, until it has been used" {
  keys: List<Text> = ["bo", "priya sample"]
  directory = Directory.of([Naming { name: "Priya Sample", given_at: noon, keys }])
  expect directory.renamed("bo", "Bo", ["bo"], noon).keys == ["bo"]
  expect directory.renamed("bo", "Bo", keys, noon) fails Refusal.sample_agent
}
