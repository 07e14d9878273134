// When two names are one agent's.
import unicode

// A field for a name takes this many characters.
pub const max_typed_length = 40

// A Braille cell with no dots, which Unicode doesn't call white space.
const blank_braille = "\u{2800}"

// Any run of white space becomes one space, and what prints nothing is dropped. That may be all.
pub fn tidy(name: Str) -> Text {
  shown = unicode.split_where(name, prints_nothing).join("")
  unicode.words(shown.replace(blank_braille, " ")).join(" ")
}

// This also ignores case, and how an accent was typed.
pub fn key_of(name: Str) -> Text { unicode.name_key(tidy(name)) }

// The last few mark where an annotation or a picture was in a document.
fn prints_nothing(character: Char) -> Bool {
  unicode.is_default_ignorable(character)
    or (unicode.category(character) == :control and not character.is_space())
    or character is '\u{fff9}'..='\u{fffc}'
}
