// What a caller reads out, which may be less than the whole code.
import ./recalls { Recall }
import ./segments { Code, Segment, alphabet, on_label }

// One character can't be read, or a whole segment is gone.
pub type Gap = smudged(segment: Size, position: Size) | missing(segment: Size)

// `code` is the product that the caller really has, including whatever the gap hides.
pub data Reading { code: Code, gap: Gap? = none }

pub data Unreadable { reason: Text }

pub fn Gap.segment(self) -> Size {
  match self {
    :smudged(segment, _) | :missing(segment) => segment
  }
}

// One segment's characters, with a question mark for each that can't be read.
pub fn Reading.part(self, recall: Recall, segment: Size) -> Text {
  // The agent is shown all that the verdict goes by, and nothing that the gap hides.
  spec label = on_label(recall.segments[segment], @code[segment])
  claim result.size == label.size
  claim every index in 0..result.size {
    is_hidden = @gap == :missing(segment) or @gap == :smudged(segment, index)
    result[index] == if is_hidden { '?' } else { label[index] }
  }

  printed = recall.segments[segment].print(@code[segment])
  match @gap {
    some(:smudged(at, position)) if at == segment =>
      "{printed[..position]}?{printed[position + 1..]}"
    some(:missing(at)) if at == segment => "?".repeat(printed.size)
    else => printed
  }
}

pub fn Reading.text(self, recall: Recall) -> Text {
  List.filled_by(@code.size, at => @part(recall, at)).join(recall.separator)
}

// Codes are compared like this, since a notice's separator can change without a new edition.
pub fn without_separators(code: Str) -> Text {
  code.replace(" ", "").replace("-", "").replace("/", "").replace(".", "")
}

// Reads a code that someone has typed, in either case and with any separators. A gap is filled with
// the first value that fits.
pub fn parse(recall: Recall, typed: Str) -> Reading {
  rest = without_separators(typed.upper_ascii())
  width = recall.segments.sum(segment => segment.width())
  if not rest.bytes.all(byte => byte is 'A'..='Z' | '0'..='9' | '?') {
    fail Unreadable { reason: "A code has only letters and digits." }
  }

  if rest.size != width {
    fail Unreadable { reason: "A code has {width} characters, and this has {rest.size}." }
  }

  var reading = Reading { code: [] }, offset = 0
  for at, segment in recall.segments {
    part = rest[offset..offset + segment.width()]
    offset += part.size
    (value, gap) = parse_part(segment, at, part)
    if gap is not none and reading.gap is not none { fail too_many_gaps() }
    reading.code.push(value)
    if gap is not none { reading.gap = gap }
  }

  reading
}

fn parse_part(segment: Segment, at: Size, part: Str) -> (Int, Gap?) {
  unknown = Unreadable { reason: "{segment.name} can't be {part}." }
  position = part.find('?') else return (segment.read(part) else fail unknown, none)
  marks = part.bytes.count(byte => byte == '?')
  if marks == part.size { return (segment.values().first, Gap.missing(at)) }
  if marks > 1 { fail too_many_gaps() }

  fitting = alphabet.filter_map(character => segment.read(part.replace("?", character)))
  (fitting.first() else fail unknown, Gap.smudged(at, position))
}

fn too_many_gaps() -> Unreadable {
  Unreadable { reason: "Use ? for one smudged character, or for all of one segment." }
}
