test tidy {
  "  Ada \t\u{a0} King\u{3000}" => "Ada King"
  "Ada \u{200b} Ki\u{feff}ng"   => "Ada King"
  "Ada\u{200b}King"             => "AdaKing"
  "\u{200b} \u{ad}"             => ""
}

test "any other difference makes another agent" {
  keys = ["Ada King", "AdaKing", "Ada Ki ng", "Ada-King", "Adá King", "\u{410}da King"].map(key_of)
  expect Set.of(keys).size == keys.size
  expect key_of("ZOE\u{200b}\u{308}") == key_of("zoë")
}

test "a tidy name has the same key, and is left as it is" (name: Text) {
  expect tidy(tidy(name)) == tidy(name) and key_of(tidy(name)) == key_of(name)
}

// Every way of typing an i, among other letters, and accents that may land on any of them.
const pieces: List<Text> = [
  "i",
  "I",
  "ı",
  "İ",
  "I\u{307}",
  "í",
  "Î",
  "\u{301}",
  "\u{323}",
  "\u{200b}",
  "ş",
  "ß",
  "ż",
  "l",
  " ",
]

type Piece = Int where 0 <= it < 15

test "a name is the same in either case, by Turkish rules or any other, and by the key that it had" (
  chosen: List<Piece>,
) {
  name = chosen.map(at => pieces[at]).join("")
  for retyped in [
    unicode.upper(name),
    unicode.lower(name),
    unicode.upper(name.replace("i", "İ")),
    unicode.lower(name.replace("İ", "i").replace("I", "ı")),
    unicode.name_key(tidy(name)),
    key_of(name),
  ] {
    expect key_of(retyped) == key_of(name)
  }
}

test "an accent on an i still makes another agent, and so does a dot on any other letter" {
  keys = ["Iza", "Íza", "Îza", "Iża", "lza"].map(key_of)
  expect Set.of(keys).size == keys.size
}

test "any other name keeps the key that its record is saved under" (name: Text) {
  earlier = unicode.name_key(tidy(name))
  expect key_of(earlier) == key_of(name)
  if not earlier.contains("ı") and not unicode.nfd(earlier).contains("\u{307}") {
    expect key_of(name) == earlier
  }
}
