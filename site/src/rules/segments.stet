// How a product code is built. Each segment's values are numbered in order: a choice by its place
// in the list, a number by itself, and a date by its day. So the other rules only compare numbers,
// even where a date is stamped with its day first.
import time { Date }
import ./dates { DateStyle, stamp_of }
import ./padding { digits_print_back, fits, is_digits, padding_reads_back }
import ./spans { Span }

part lemmas/segments

// Every character that a code can have.
pub const alphabet: List<Text> =
  "0123456789ABCDEFGHIJKLMNOPQRSTUVWXYZ".bytes.map(byte => "{Char(byte)}")

// One product's code, as the value of each segment.
pub type Code = List<Int>

pub fn with_value(code: Code, segment: Size, value: Int) -> Code {
  require segment < code.size
  claim result.size == code.size and result[segment] == value
  claim every at in 0..code.size { at == segment or result[at] == code[at] }

  var changed = code
  changed[segment] = value
  changed
}

pub data Choice { code: Text, label: Text }

pub type Kind =
  | listed(List<Choice>)
  | number(digits: Size, values: Span)
  | date(style: DateStyle, days: Span)

pub type Segment { pub readonly name: Text, pub readonly kind: Kind }
  claim is_printable(@kind)

pub spec fn is_code_text(text: [u8]) -> Bool {
  every byte in text { '0' <= byte <= '9' or 'A' <= byte <= 'Z' }
}

// Each value can be printed in letters and digits, and no two look the same.
pub spec fn is_printable(kind: Kind) -> Bool {
  match kind {
    :listed(choices) => choices.size > 0 and every at in 0..choices.size {
      is_code_text(choices[at].code)
        and choices[at].code.size == choices[0].code.size
        and every other in 0..at { choices[other].code != choices[at].code }
    }
    :number(digits, values) => values.first >= 0 and fits(values.last, digits)
    :date(_, days) => time.date_of_epoch_day(days.first).year >= 2000
      and time.date_of_epoch_day(days.last).year <= 2099
  }
}

// These three say what's allowed in a smudge, without the functions that work it out.
pub spec fn was_made(segment: Segment, value: Int) -> Bool {
  match segment.kind {
    :listed(choices) => 0 <= value < choices.size
    :number(_, made) | :date(_, made) => made.first <= value <= made.last
  }
}

pub spec fn on_label(segment: Segment, value: Int) -> [u8] {
  match segment.kind {
    :listed(choices) => if 0 <= value < choices.size { choices[value].code } else { "" }
    :number(digits, _) => zero_padded(value, digits)
    :date(style, _) => stamp_of(style, time.date_of_epoch_day(value))
  }
}

pub spec fn are_alike_but_for(position: Int, one: [u8], other: [u8]) -> Bool {
  opaque
  one.size == other.size and every at in 0..one.size { at == position or one[at] == other[at] }
}

pub fn Segment.new(name: Str, take kind: Kind) -> Segment {
  proved require is_printable(kind)

  Segment { name, kind }
}

// The values that real products have.
pub fn Segment.values(self) -> Span {
  claim every value: Int {
    (result.first <= value <= result.last) == was_made(self, value)
  }

  claim never panics

  match @kind {
    :listed(choices) => Span { first: 0, last: choices.size - 1 }
    :number(_, values) | :date(_, values) => values
  }
}

pub fn Segment.is_listed(self) -> Bool { @kind is :listed(_) }

pub fn Segment.width(self) -> Size { @print(@values().first).size }

// The characters that stand for a value on the product.
pub fn Segment.print(self, value: Int) -> Text {
  claim result == on_label(self, value)

  match @kind {
    :listed(choices) => choices[value].code
    :number(digits, _) => value.zero_pad(digits)
    :date(style, _) => style.stamp(Date.from_day_number(value))
  }
}

// Returns none if no real product has these characters.
pub fn Segment.read(self, printed: Str) -> Int? {
  claim if result is some(found) { was_made(self, found) and on_label(self, found) == printed }
  claim every made: Int {
    if was_made(self, made) and on_label(self, made) == printed { result == made }
  }

  proof labels_read_back(self, printed)
  value = match @kind {
    :listed(choices) => Int(try choices.find_where(choice => choice.code == printed))
    :number(digits, _) if printed.size != digits => return none
    :number(_, _) => Int(try printed.parse_digits(10))
    :date(style, _) => (try style.read(printed)).day_number()
  }

  if @values().has(value) { value } else { none }
}

// What a value would be if one of its characters were another, or none if that character isn't
// allowed there.
pub fn Segment.read_with(self, value: Int, position: Size, character: Str) -> Int? {
  spec label = on_label(self, value)
  claim position < label.size
  claim every other: Int {
    (result == other)
      == (was_made(self, other)
        and on_label(self, other) == label[..position] + character + label[position + 1..])
  }

  printed = @print(value)
  @read("{printed[..position]}{character}{printed[position + 1..]}")
}

// What a value means, such as "Leeds" or "9 Mar 2026".
pub fn Segment.meaning(self, value: Int) -> Text {
  match @kind {
    :listed(choices) if not choices[value].label.is_empty() => choices[value].label
    :date(style, _) => style.in_words(Date.from_day_number(value))
    else => @print(value)
  }
}

pub fn Segment.describe(self, span: Span) -> Text {
  if span.first == span.last { return @meaning(span.first) }
  "{@meaning(span.first)} to {@meaning(span.last)}"
}
