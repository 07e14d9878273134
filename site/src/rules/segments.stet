// How a product code is built. Each segment's values are numbered in order: a choice by its place
// in the list, a number by itself, and a date by its day. So the other rules only compare numbers,
// even where a date is stamped with its day first.
import time { Date }
import ./dates { DateStyle }
import ./spans { Span }

// Every character that a code can have.
pub const alphabet: List<Text> =
  "0123456789ABCDEFGHIJKLMNOPQRSTUVWXYZ".bytes.map(byte => "{Char(byte)}")

// One product's code, as the value of each segment.
pub type Code = List<Int>

pub fn with_value(code: Code, segment: Size, value: Int) -> Code {
  require segment < code.size
  claim result.size == code.size and result[segment] == value
  claim every at in 0..code.size { at == segment or result[at] == code[at] }

  var changed = code
  changed[segment] = value
  changed
}

pub data Choice { code: Text, label: Text }

pub type Kind =
  | listed(List<Choice>)
  | number(digits: Size, values: Span)
  | date(style: DateStyle, days: Span)

pub data Segment { name: Text, kind: Kind }

// The values that real products have.
pub fn Segment.values(self) -> Span {
  match @kind {
    :listed(choices) => Span { first: 0, last: choices.size - 1 }
    :number(_, values) | :date(_, values) => values
  }
}

pub fn Segment.is_listed(self) -> Bool { @kind is :listed(_) }

pub fn Segment.width(self) -> Size { @print(@values().first).size }

// The characters that stand for a value on the product.
pub fn Segment.print(self, value: Int) -> Text {
  match @kind {
    :listed(choices) => choices[value].code
    :number(digits, _) => value.zero_pad(digits)
    :date(style, _) => style.stamp(Date.from_day_number(value))
  }
}

// Returns none if no real product has these characters.
pub fn Segment.read(self, printed: Str) -> Int? {
  value = match @kind {
    :listed(choices) => Int(try choices.find_where(choice => choice.code == printed))
    :number(digits, _) if printed.size != digits => return none
    :number(_, _) => Int(try printed.parse_digits(10))
    :date(style, _) => (try style.read(printed)).day_number()
  }

  if @values().has(value) { value } else { none }
}

// What a value would be if one of its characters were another, or none if that character isn't
// allowed there.
pub fn Segment.read_with(self, value: Int, position: Size, character: Str) -> Int? {
  printed = @print(value)
  @read("{printed[..position]}{character}{printed[position + 1..]}")
}

// What a value means, such as "Leeds" or "9 Mar 2026".
pub fn Segment.meaning(self, value: Int) -> Text {
  match @kind {
    :listed(choices) if not choices[value].label.is_empty() => choices[value].label
    :date(style, _) => style.in_words(Date.from_day_number(value))
    else => @print(value)
  }
}

pub fn Segment.describe(self, span: Span) -> Text {
  if span.first == span.last { return @meaning(span.first) }
  "{@meaning(span.first)} to {@meaning(span.last)}"
}
