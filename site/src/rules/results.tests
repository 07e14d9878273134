import ./fixtures { toasters }
import ./syllabus { Syllabus }
import ./trainees { practice }

const plan = Syllabus(toasters())
const noon = Moment.from_ms(1_800_000_000_000)

fn ada() -> Results {
  var agent = Agent("Ada")
  for now in [noon, noon - 1h] { practice(edit agent, :careful, plan, 2, now) }
  Results.of(agents.settled(agent))
}

test "a file reads back as it was written, and no part of it does" {
  text = write([ada(), Results { name: "Bo", is_on_team: false, attempts: [] }])
  expect read(text) == [ada(), Results { name: "Bo", is_on_team: false, attempts: [] }]
  for size in 0..text.size { expect read(text[..size]) is none }
}

test "a file is refused if anything in it is missing or unknown" {
  text = write([ada()])
  (was, changed) = each(
    ("recall_drill_results", "other_results"),
    (`"attempts"`, `"answers"`),
    (`"is_on_team":true,`, ""),
    (`"given":"`, `"given":"un`),
    (`"at":"2027-`, `"at":"2027-13-`),
    (`"name"`, `"hold":true,"name"`),
    (`,"stamp":{"desk":"` + ada().attempts[0].desk() + `","behind":[],"repeats":0}`, ""),
  )

  expect text.contains(was) and read(text.replace(was, changed)) is none
}
