import ./agents { Agent, settled }
import ./fixtures { answered, given_at, noon }

fn answer_at(minute: Int, is_wrong: Bool = false) -> Attempt {
  answered(if is_wrong { :ask_for_more } else { :covered }, noon + 1m * minute)
}

fn right_at(desk: Str, minutes: [Int], already_had: [Attempt] = []) -> List<Attempt> {
  given_at(desk, minutes.map(minute => answer_at(minute)), already_had)
}

fn listed(attempts: [Attempt]) -> Text {
  attempts.map(attempt => "{attempt.desk()}{(attempt.at - noon).ms() / 60_000}").join(" ")
}

test "answers go by their times, and each desk's keep their order if its clock was put back" {
  expect listed(in_order(right_at("a", [1, 4]) + right_at("b", [2, 3, 5]))) == "a1 b2 b3 a4 b5"
  expect listed(in_order(right_at("a", [5, 1, 7]) + right_at("b", [2, 6]))) == "b2 a5 a1 b6 a7"
}

test "of two desks' answers at one time, the wrong one is the later" {
  (careless, careful) = each(("a", "b"), ("b", "a"))
  both = given_at(careless, [answer_at(1, is_wrong: true)]) + right_at(careful, [1, 1])
  expect listed(in_order(both)) == "{careful}1 {careful}1 {careless}1"
}

test "answers that are alike count apart, and a copy of one doesn't" {
  (here, there) = (right_at("a", [1, 1]), right_at("b", [1]))
  expect listed(in_order(here + there + here)) == "a1 b1 a1"
}

test "two desks that have an answer from the far future still go by their own times" {
  future = right_at("z", [999_999])
  both = right_at("a", [1, 2, 3, 6], future) + right_at("b", [4, 5], future)
  expect listed(in_order(both)) == "z999999 a1 a2 a3 b4 b5 a6"
}

type Minute = Int where 0 <= it <= 4

fn drawn(answers: [(Minute, Bool)]) -> List<Attempt> {
  answers.map(((minute, is_wrong)) => answer_at(minute, is_wrong: is_wrong))
}

test "a record from before there were stamps keeps every answer, in its order" (
  answers: List<(Minute, Bool)>,
) {
  var agent = Agent("Ada")
  for attempt in drawn(answers) { agent.record(attempt) }
  var once = settled(agent)
  expect once.attempts.map(unstamped) == agent.attempts and settled(once) == once

  // An old note, or an old copy on the disk, has the same answers with no stamps.
  saved = copy once
  for attempt in agent.attempts { once.record(attempt) }
  expect settled(once) == saved
}

test "two desks' answers are in the order of always taking the earlier of their next ones" (
  first: List<(Minute, Bool)>,
  second: List<(Minute, Bool)>,
) {
  // The desks' times never tie.
  a = given_at("a", drawn(first))
  b = given_at("b", drawn(second).map(attempt => Attempt { ..attempt, at: attempt.at + 30s }))
  var model = List<Attempt>(), from_a = 0, from_b = 0
  while model.size < a.size + b.size {
    if from_b == b.size or (from_a < a.size and a[from_a].at < b[from_b].at) {
      model.push(a[from_a])
      from_a += 1
    } else {
      model.push(b[from_b])
      from_b += 1
    }
  }

  expect in_order(b.reversed() + a) == model
}
