test tidy {
  "  Ada \t\u{a0} King\u{3000}" => "Ada King"
  "Ada \u{200b} Ki\u{feff}ng"   => "Ada King"
  "Ada\u{200b}King"             => "AdaKing"
  "\u{200b} \u{ad}"             => ""
}

test "any other difference makes another agent" {
  keys = ["Ada King", "AdaKing", "Ada Ki ng", "Ada-King", "Adá King", "\u{410}da King"].map(key_of)
  expect Set.of(keys).size == keys.size
  expect key_of("ZOE\u{200b}\u{308}") == key_of("zoë")
}

test "a tidy name has the same key, and is left as it is" (name: Text) {
  expect tidy(tidy(name)) == tidy(name) and key_of(tidy(name)) == key_of(name)
}
