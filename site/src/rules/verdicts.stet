// The right answer to give a caller.
import json { Json }
import ./readings { Gap, Reading }
import ./recalls { Recall }
import ./segments { Code, alphabet, are_alike_but_for, on_label, was_made, with_value }
import ./stretches { is_same_across, is_same_with }

pub table Verdict | label: Str {
  covered         | "Covered"
  not_covered     | "Not covered"
  ask_for_more    | "Ask for more"
}

pub Verdict is Json

pub fn decide(recall: Recall, reading: Reading) -> Verdict {
  spec code = reading.code
  spec is_recalled = recall.covers(code)

  // Whatever a gap hides, the owner of a recalled product is never told that it's safe, and the
  // owner of a safe one is never told that it's recalled.
  claim if is_recalled { result != :not_covered } else { result != :covered }

  // A whole code is always decided.
  claim if reading.gap is none { result != :ask_for_more }

  // A smudged code is decided just when every character that's allowed there gives the same
  // verdict.
  claim if reading.gap is some(:smudged(segment, position)) {
    (result != :ask_for_more) == every character in alphabet {
      if recall.segments[segment].read_with(code[segment], position, character) is some(value) {
        recall.covers(with_value(code, segment, value)) == is_recalled
      }
    }
  }

  // The same from the caller's side, with no alphabet and no reading. They're given an answer just
  // when it's true of every product whose label would look like theirs.
  claim if reading.gap is some(:smudged(segment, position)) {
    part = recall.segments[segment]
    (result != :ask_for_more) == every value: Int {
      if was_made(part, value)
          and are_alike_but_for(position, on_label(part, value), on_label(part, code[segment])) {
        recall.covers(with_value(code, segment, value)) == is_recalled
      }
    }
  }

  // A code that lacks a segment is decided just when all of that segment's values agree.
  claim if reading.gap is some(:missing(segment)) {
    values = recall.segments[segment].values()
    (result != :ask_for_more) == every value in values.first..=values.last {
      recall.covers(with_value(code, segment, value)) == is_recalled
    }
  }

  if reading.gap is some(gap) and not is_harmless(recall, reading.code, gap) {
    return :ask_for_more
  }

  if recall.covers(reading.code) { :covered } else { :not_covered }
}

fn is_harmless(recall: Recall, code: Code, gap: Gap) -> Bool {
  match gap {
    :missing(segment) =>
      is_same_across(recall.batches, code, segment, recall.segments[segment].values())
    :smudged(segment, position) => alphabet.all(character => {
      value =
        recall.segments[segment].read_with(code[segment], position, character) else return true
      is_same_with(recall.batches, code, segment, value)
    })
  }
}
