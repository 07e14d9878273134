// What a made-up caller says. Their small talk is chosen without looking at the verdict, so it can
// mislead as a real caller's does, but can't give the answer away.
import ./coaching { Call }
import ./readings { Reading }
import ./recalls { Recall }

const names: List<Text> = [
  "Maureen Oakes", "Dev Raman", "Tobias Lindqvist", "Carmen Ruiz", "Walt Jessup", "Aiko Mori",
  "Femi Adeyemi", "Gwen Pritchard", "Luca Bellini", "Noor Haddad", "Stan Kowalski", "Bea Fontaine",
  "Hollis Grant", "Mei Tan", "Rory Quinn", "Ingrid Voss", "Amos Okafor", "Dot Whitlock",
]

const openers: List<Text> = [
  "I saw something on the news, and I've got one right here.",
  "I only bought it last week, so I'm sure it's fine.",
  "My neighbor's was recalled, and mine looks exactly the same.",
  "Sorry, I've got a toddler on my hip, so I'll be quick.",
  "I'm calling for my father. He doesn't like a fuss.",
  "I've been on hold for twenty minutes. Just yes or no, please.",
  "It was a present, so I've no idea where it came from.",
  "The man in the shop told me that this one isn't affected.",
  "My daughter says I have to ring you. Let me find my glasses.",
  "I tried your website, and I couldn't make head or tail of it.",
  "I'm certain mine's one of the bad ones. I'd like my refund.",
  "I've had no trouble with it, but I thought I'd better ask.",
  "We keep it in the staff room, and somebody's put a note on it.",
]

const smudge_excuses: List<Text> = [
  "There's a blot on one character.",
  "The ink has run in one place.",
  "One bit's smeared, and I'd only be guessing.",
]

const missing_excuses: List<Text> = [
  "Part of the label has been torn off.",
  "A piece came away with the price sticker.",
  "The dog got to some of the label.",
]

const digit_words: List<Text> = [
  "zero", "one", "two", "three", "four", "five", "six", "seven", "eight", "nine",
]

const letter_words: List<Text> = [
  "Alfa", "Bravo", "Charlie", "Delta", "Echo", "Foxtrot", "Golf", "Hotel", "India", "Juliett",
  "Kilo", "Lima", "Mike", "November", "Oscar", "Papa", "Quebec", "Romeo", "Sierra", "Tango",
  "Uniform", "Victor", "Whiskey", "X-ray", "Yankee", "Zulu",
]

pub data Caller { name: Text, opener: Text, code_aloud: Text }

pub fn Caller.of(recall: Recall, call: Call) -> Caller {
  var opener = in_turn(openers, call)
  match call.reading.gap {
    some(:smudged(_, _)) => opener += " {in_turn(smudge_excuses, call)}"
    some(:missing(_)) => opener += " {in_turn(missing_excuses, call)}"
    none => {}
  }

  Caller { name: in_turn(names, call), opener, code_aloud: aloud(recall, call.reading) }
}

fn in_turn(lines: [Text], call: Call) -> Text { lines[(call.number - 1) % lines.size] }

fn aloud(recall: Recall, reading: Reading) -> Text {
  parts = List.filled_by(recall.segments.size, at => {
    if reading.gap == :missing(at) { return "then a gap" }
    reading.part(recall, at).bytes.map(word_for).join(" ")
  })

  parts.join(", ")
}

fn word_for(character: u8) -> Text {
  match character {
    '0'..='9' => digit_words[character - '0']
    'A'..='Z' => letter_words[character - 'A']
    else => "something"
  }
}
