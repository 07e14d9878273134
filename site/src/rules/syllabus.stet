// Everything that an agent has to get right about one recall, with calls that put each to the test.
import fnv
import random { Rng }
import ./batches { Clause, clauses }
import ./edges { Edge, find_edges }
import ./readings { Gap, Reading }
import ./recalls { Recall }
import ./segments { Code, Segment }
import ./verdicts { Verdict, decide }

// How many codes are tried with gaps in them, for each check on unclear calls.
const codes_to_damage = 16

// What an agent may overlook.
pub type Topic = segment(Size) | exception(Clause) | smudges | missing_segments

// A whole code has a twin, which is the nearly identical code across the edge.
pub data Question { reading: Reading, twin: Code? = none }

// One side of an edge, or one kind of gap. Every one of its questions has this verdict.
pub data Check {
  key id: Text,
  topic: Topic,
  // The topic that a deciding gap hides.
  hidden_topic: Topic? = none,
  title: Text,
  verdict: Verdict,
  questions: List<Question>,
}

pub data Syllabus { recall: Recall, edition: Text, checks: List<Check> }

table Damage | label: Str | topic: Topic {
  smudged    | "Smudged"  | :smudges
  missing    | "Missing"  | :missing_segments
}

pub fn Syllabus.new(take recall: Recall) -> Syllabus {
  // The seed is fixed, so that a recall has the same checks at every visit.
  var rng = random.new(1)
  found = find_edges(recall, edit rng)
  var checks = found.flat_map(edge => edge_checks(recall, edge))
  for damage in Damage.all {
    for at in 0..recall.segments.size {
      checks.push(deciding_gap(recall, found, damage, at, edit rng))
    }

    checks.append(harmless_gaps(recall, found, damage, edit rng))
  }

  checks.retain(check => not check.questions.is_empty())
  Syllabus { edition: edition_of(recall), recall, checks }
}

pub fn Syllabus.topics(self) -> List<Topic> {
  Set.of(@checks.map(check => check.topic)).keys().sorted_by(topic => match topic {
    :segment(at) => at
    else => @recall.segments.size
  })
}

pub fn Topic.name(self, recall: Recall) -> Text {
  match self {
    :segment(at) => recall.segments[at].name
    :exception(clause) => clause.name()
    :smudges => "Smudges"
    :missing_segments => "Missing parts"
  }
}

fn topic_of(edge: Edge) -> Topic {
  if edge.clause.exception is none { :segment(edge.segment) } else { :exception(edge.clause) }
}

fn edge_checks(recall: Recall, edge: Edge) -> List<Check> {
  [Verdict.covered, :not_covered].map(verdict => Check {
    id: "{edge.clause.name()}/{edge.segment}/{edge.side.name}/{verdict.name}",
    topic: topic_of(edge),
    title: edge.title(recall),
    verdict,
    questions: edge.twins.map(twins => {
      (code, twin) = if verdict == :covered {
        (twins.covered, twins.not_covered)
      } else {
        (twins.not_covered, twins.covered)
      }

      Question { reading: Reading { code }, twin }
    }),
  })
}

// Recalled products with a gap in just the segment that would show it.
fn deciding_gap(recall: Recall, found: [Edge], damage: Damage, at: Size, edit rng: Rng) -> Check {
  on_segment = found.filter(edge => edge.segment == at)
  twins = rng.sample(on_segment.flat_map(edge => edge.twins), codes_to_damage)
  damaged = twins.flat_map(pair => damage.readings(recall, pair.covered, at))
  Check {
    id: "{damage.name}/{at}",
    topic: damage.topic,
    hidden_topic: on_segment.map(topic_of).first(),
    title: "{damage.label}: {recall.segments[at].name}",
    verdict: :ask_for_more,
    questions: questions_with(recall, damaged, :ask_for_more),
  }
}

// Without these, an agent could pass by asking for more at every gap.
fn harmless_gaps(recall: Recall, found: [Edge], damage: Damage, edit rng: Rng) -> List<Check> {
  var damaged = List<Reading>()
  for twins in rng.sample(found.flat_map(edge => edge.twins), codes_to_damage) {
    for at in 0..recall.segments.size {
      damaged.append(damage.readings(recall, twins.covered, at))
      damaged.append(damage.readings(recall, twins.not_covered, at))
    }
  }

  [Verdict.covered, :not_covered].map(verdict => Check {
    id: "{damage.name}/{verdict.name}",
    topic: damage.topic,
    title: "{damage.label}, but it doesn't matter",
    verdict,
    questions: questions_with(recall, damaged, verdict),
  })
}

// Every way in which this could happen to one segment of a code.
fn Damage.readings(self, recall: Recall, code: Code, at: Size) -> List<Reading> {
  gaps: List<Gap> = match self {
    :smudged => List.filled_by(recall.segments[at].width(), position => Gap.smudged(at, position))
    :missing => [Gap.missing(at)]
  }

  gaps.map(gap => Reading { code: copy code, gap })
}

fn questions_with(recall: Recall, damaged: [Reading], verdict: Verdict) -> List<Question> {
  damaged.filter(reading => decide(recall, reading) == verdict).map(reading => Question { reading })
}

// A fingerprint of all that can affect a verdict. It leaves out names and labels, so that mending a
// typo doesn't send the whole team back to the start.
fn edition_of(recall: Recall) -> Text {
  var terms = recall.segments.map(shape_of)
  for clause in clauses(recall.batches) {
    for limit in clause.rule(recall.batches).limits {
      for span in limit.spans {
        terms.push("{clause.name()} {limit.segment} {span.first} {span.last}")
      }
    }
  }

  fnv.hash_64(terms.join("\n")).hex(16)
}

fn shape_of(segment: Segment) -> Text {
  match segment.kind {
    :listed(choices) => choices.map(choice => choice.code).join(",")
    :number(digits, values) => "{digits} {values.first} {values.last}"
    :date(style, days) => "{style.pattern} {days.first} {days.last}"
  }
}
