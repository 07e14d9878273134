// Everything that an agent has to get right about one recall, with calls that put each to the test.
import fnv
import random { Rng }
import ./batches { Clause, clauses }
import ./edges { Edge, find_edges }
import ./hinges { Hinge, all_ends, picks_to_check, turns_on }
import ./readings { Gap, Reading, without_separators }
import ./recalls { Recall }
import ./segments { Code, Segment, with_value }
import ./verdicts { Verdict, decide }

// How many codes are tried with gaps in them, for each check on unclear calls.
const codes_to_damage = 16

// How many values from an edge a smudge is looked for. For a date, that's over a year.
const smudge_reach = 400

const sides = [Verdict.covered, :not_covered]

// What an agent may overlook.
pub type Topic = segment(Size) | exception(Clause) | smudges | missing_segments

// A whole code has a twin, which is the code across its edge, or else it turns on a hinge. A code
// with a gap comes from an edge, or near one.
pub data Question { reading: Reading, edge_topic: Topic, twin: Code? = none, hinge: Hinge? = none }

// One side of an edge, one end of a range, one picked code, or one kind of gap. All its questions
// have this verdict.
pub data Check {
  key id: Text,
  topic: Topic,
  title: Text,
  verdict: Verdict,
  questions: List<Question>,
}

pub data Syllabus {
  recall: Recall,
  edition: Text,
  checks: List<Check>,
  // For each code with a gap, without its separators, the topic of the edge that it came from.
  topic_under_gap: Map<Text, Topic>,
}

table Damage | label: Str | topic: Topic {
  smudged    | "Smudged"  | :smudges
  missing    | "Missing"  | :missing_segments
}

pub fn Syllabus.new(take recall: Recall) -> Syllabus {
  // The seed is fixed, so that a recall has the same checks at every visit.
  var rng = random.new(1)
  found = find_edges(recall, edit rng)
  var checks = found.flat_map(edge => sides.map(verdict => edge_check(recall, edge, verdict)))
  for damage in Damage.all {
    for at in 0..recall.segments.size {
      checks.push(deciding_gap(recall, found, damage, at, edit rng))
    }

    for verdict in sides {
      checks.push(harmless_gap(recall, found, damage, verdict, edit rng))
    }
  }

  checks.retain(check => not check.questions.is_empty())

  // These come last and change no other check, since saved answers count toward those.
  add_hinge_checks(edit checks, recall, all_ends(recall), edit rng)
  picks = picks_to_check(recall, edit rng)
  add_hinge_checks(edit checks, recall, picks, edit rng)

  Syllabus {
    edition: edition_of(recall),
    topic_under_gap: topics_under_gaps(recall, checks),
    recall,
    checks,
  }
}

// If not, every code gets the same verdict, though a range may still have ends that matter.
pub fn Syllabus.has_both_verdicts(self) -> Bool {
  sides.all(verdict => @checks.any(check => check.verdict == verdict))
}

pub fn Syllabus.topics(self) -> List<Topic> {
  Set.of(@checks.map(check => check.topic)).keys().sorted_by(topic => match topic {
    :segment(at) => at
    else => @recall.segments.size
  })
}

pub fn Topic.name(self, recall: Recall) -> Text {
  match self {
    :segment(at) => recall.segments[at].name
    :exception(clause) => clause.name()
    :smudges => "Smudges"
    :missing_segments => "Missing parts"
  }
}

fn topic_of(edge: Edge) -> Topic {
  if edge.clause.exception is none { :segment(edge.segment) } else { :exception(edge.clause) }
}

fn edge_check(recall: Recall, edge: Edge, verdict: Verdict) -> Check {
  Check {
    id: "{edge.id()}/{verdict.name}",
    topic: topic_of(edge),
    title: edge.title(recall),
    verdict,
    questions: questions_on(edge, verdict),
  }
}

fn questions_on(edge: Edge, verdict: Verdict) -> List<Question> {
  edge.twins.map(twins => Question {
    reading: Reading { code: if verdict == :covered { twins.covered } else { twins.not_covered } },
    twin: if verdict == :covered { twins.not_covered } else { twins.covered },
    edge_topic: topic_of(edge),
  })
}

// One right answer passes a check, so a single question on any other code could let a habit by.
fn Check.asks_only_about(self, recall: Recall, hinge: Hinge) -> Bool {
  @questions.all(asked => asked.reading.gap is none and turns_on(recall, asked.reading.code, hinge))
}

fn add_hinge_checks(edit checks: List<Check>, recall: Recall, hinges: [Hinge], edit rng: Rng) {
  for hinge in hinges {
    if checks.any(check => check.asks_only_about(recall, hinge)) { continue }
    check = hinge_check(recall, hinge, edit rng)
    if not check.questions.is_empty() { checks.push(check) }
  }
}

fn hinge_check(recall: Recall, hinge: Hinge, edit rng: Rng) -> Check {
  (id, title) = hinge.id_and_title(recall)
  topic = topic_of(hinge.edge())
  Check {
    id,
    topic,
    title,
    verdict: if hinge.clause.exception is none { :covered } else { :not_covered },
    questions: hinge.find_codes(recall, edit rng)
      .map(code => Question { reading: Reading { code }, edge_topic: topic, hinge }),
  }
}

// Recalled products with a gap in just the segment that would show it.
fn deciding_gap(recall: Recall, found: [Edge], damage: Damage, at: Size, edit rng: Rng) -> Check {
  edges = found.filter(edge => edge.segment == at)
  recalled = edges.flat_map(edge => questions_on(edge, :covered))
  damaged = rng.sample(recalled, codes_to_damage).flat_map(whole => damage.apply(recall, whole, at))
  Check {
    id: "{damage.name}/{at}",
    topic: damage.topic,
    title: "{damage.label}: {recall.segments[at].name}",
    verdict: :ask_for_more,
    questions: damage.questions(recall, edges, damaged, :ask_for_more),
  }
}

// Without these, an agent could pass by asking for more at every gap.
fn harmless_gap(
  recall: Recall,
  found: [Edge],
  damage: Damage,
  verdict: Verdict,
  edit rng: Rng,
) -> Check {
  var damaged = List<Question>()
  for whole in rng.sample(found.flat_map(edge => questions_on(edge, verdict)), codes_to_damage) {
    for at in 0..recall.segments.size { damaged.append(damage.apply(recall, whole, at)) }
  }

  Check {
    id: "{damage.name}/{verdict.name}",
    topic: damage.topic,
    title: "{damage.label}, but it doesn't matter",
    verdict,
    questions: damage.questions(recall, found, damaged, verdict),
  }
}

// Those of the `damaged` calls that get this verdict. What a smudge could hide depends on the very
// characters around it, so if the edges' own codes give none, other codes may.
fn Damage.questions(
  self,
  recall: Recall,
  edges: [Edge],
  damaged: [Question],
  verdict: Verdict,
) -> List<Question> {
  fitting = damaged.filter(question => decide(recall, question.reading) == verdict)
  if fitting.is_empty() and self == :smudged {
    smudges_near(recall, edges, verdict)
  } else {
    fitting
  }
}

// As at the edges, a caller who has to be asked for more has a recalled product.
fn smudges_near(recall: Recall, edges: [Edge], verdict: Verdict) -> List<Question> {
  var found = List<Question>()
  for edge in edges {
    for code in codes_near(recall, edge) {
      if recall.covers(code) == (verdict == :not_covered) { continue }
      whole = Question { reading: Reading { code }, edge_topic: topic_of(edge) }
      smudged = Damage.smudged.apply(recall, whole, edge.segment)
      found.append(smudged.filter(question => decide(recall, question.reading) == verdict))
      if found.size >= codes_to_damage { return found }
    }
  }

  found
}

// One of an edge's codes, with each value that's within reach in the edge's segment, nearest first.
fn codes_near(recall: Recall, edge: Edge) -> List<Code> {
  (code, at) = (edge.twins[0].covered, edge.segment)
  made = recall.segments[at].values()
  List
    .filled_by(2 * smudge_reach + 1, step => code[at] - smudge_reach + step)
    .filter(value => made.has(value))
    .sorted_by(value => (value - code[at]).abs())
    .map(value => with_value(code, at, value))
}

// Every way in which this could happen to one segment of a whole code.
fn Damage.apply(self, recall: Recall, whole: Question, at: Size) -> List<Question> {
  gaps: List<Gap> = match self {
    :smudged => List.filled_by(recall.segments[at].width(), position => Gap.smudged(at, position))
    :missing => [Gap.missing(at)]
  }

  gaps.map(gap => Question {
    reading: Reading { code: copy whole.reading.code, gap },
    edge_topic: whole.edge_topic,
  })
}

fn topics_under_gaps(recall: Recall, checks: [Check]) -> Map<Text, Topic> {
  unclear =
    checks.flat_map(check => check.questions.filter(question => question.reading.gap is not none))
  Map.of(
    unclear,
    question => (without_separators(question.reading.text(recall)), question.edge_topic),
  )
}

// A fingerprint of all that can affect a verdict. It leaves out names and labels, so that mending a
// typo doesn't send the whole team back to the start.
fn edition_of(recall: Recall) -> Text {
  var terms = recall.segments.map(shape_of)
  for clause in clauses(recall.batches) {
    for limit in clause.rule(recall.batches).limits {
      for span in limit.spans {
        terms.push("{clause.name()} {limit.segment} {span.first} {span.last}")
      }
    }
  }

  fnv.hash_64(terms.join("\n")).hex(16)
}

fn shape_of(segment: Segment) -> Text {
  match segment.kind {
    :listed(choices) => choices.map(choice => choice.code).join(",")
    :number(digits, values) => "{digits} {values.first} {values.last}"
    :date(style, days) => "{style.pattern} {days.first} {days.last}"
  }
}
