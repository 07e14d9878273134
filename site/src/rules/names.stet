// When two names are one agent's.
import unicode

// A field for a name takes this many characters.
pub const max_typed_length = 40

// A Braille cell with no dots, which Unicode doesn't call white space.
const blank_braille = "\u{2800}"

const dot_above = '\u{307}'

// Any run of white space becomes one space, and what prints nothing is dropped. That may be all.
pub fn tidy(name: Str) -> Text {
  shown = unicode.split_where(name, prints_nothing).join("")
  unicode.words(shown.replace(blank_braille, " ")).join(" ")
}

// This also ignores case, and how an accent was typed. A key that was saved under earlier rules can
// stand in for its name.
pub fn key_of(name: Str) -> Text { with_plain_i(unicode.name_key(tidy(name))) }

// Turkish pairs I with ı and İ with i, and other languages pair I with i, so all four are one
// letter. In lower case, İ is an i and then a dot, which may come after other accents.
fn with_plain_i(lower: Str) -> Text {
  var plain = "", letter = ' '
  for character in unicode.nfd(lower.replace("ı", "i")).chars {
    if unicode.mark_category(character) is none { letter = character }
    if letter != 'i' or character != dot_above { plain.push_char(character) }
  }

  unicode.nfc(plain)
}

// The last few mark where an annotation or a picture was in a document.
fn prints_nothing(character: Char) -> Bool {
  unicode.is_default_ignorable(character)
    or (unicode.category(character) == :control and not character.is_space())
    or character is '\u{fff9}'..='\u{fffc}'
}
