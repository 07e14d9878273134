pub fn day(text: Str) -> Int { (Date.parse(text) else panic("not a date")).day_number() }

fn made(style: DateStyle) -> Segment {
  days = Span { first: day("2023-11-20"), last: day("2025-02-10") }
  Segment("Made", :date(style, days))
}

test "each style stamps a leap day in its own way" {
  stamps = DateStyle.all.map(style => made(style).print(day("2024-02-29")))
  expect stamps == ["240229", "290224", "022924", "24060"]
  expect made(:day_month_year).meaning(day("2024-02-29")) == "29 Feb 2024"
  expect made(:day_of_year).meaning(day("2024-02-29")) == "29 Feb 2024 (day 60)"
}

test "every day of production reads back from its stamp" {
  for style in DateStyle.all {
    segment = made(style)
    for value in segment.values().first..=segment.values().last {
      expect segment.read(segment.print(value)) == value
    }
  }
}

test "a stamp has to name a real day on which the product was made" {
  for stamp in ["240230", "241301", "240100", "231119", "250211", "24011", "+40101", "24O101"] {
    expect made(:year_month_day).read(stamp) is none
  }

  expect made(:day_of_year).read("24366") == day("2024-12-31")
  expect made(:day_of_year).read(each("23366", "24000")) is none
}

test "a number keeps its leading zeros, and stays in its range" {
  lot = Segment("Lot", :number(3, Span { first: 5, last: 120 }))
  expect lot.print(7) == "007" and lot.width() == 3
  expect lot.read("005") == 5 and lot.read("120") == 120
  expect lot.read(each("7", "004", "121", "0007", "")) is none
  expect lot.read_with(7, 0, "1") == 107 and lot.read_with(7, 0, "2") is none
}

test "a choice is read by its code, and means its label" {
  choices: List<Choice> = [Choice { code: "LD", label: "Leeds" }, Choice { code: "LZ", label: "" }]
  plant = Segment("Plant", :listed(choices))
  expect plant.read("LZ") == 1 and plant.read("LX") is none
  expect plant.meaning(0) == "Leeds" and plant.meaning(1) == "LZ"
}

test "a smudge can hide any letter or digit" {
  codes = "ZYXWVUTSRQPONMLKJIHGFEDCBA9876543210".bytes.map(byte => "K{Char(byte)}7")
  model = Segment("Model", :listed(codes.map(code => Choice { code, label: "" })))
  expect Set.of(alphabet.filter_map(character => model.read_with(0, 1, character))).size == 36
}
