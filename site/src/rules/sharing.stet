// A recall as a file, to keep or to take to another computer.
import json
import ./drafts { Draft }

pub fn write(draft: Draft) -> Text { json.pretty(json.encode(draft)) }

// A file may have been edited by hand. It's refused if it has anything that the form couldn't show,
// such as a misspelled field, since the recall would then quietly differ from what the file says.
pub fn read(text: Str) -> Draft? {
  draft = json.decode_strict<Draft>(text) catch _ { return none }
  if draft.fits_the_form() { draft } else { none }
}
