import ./samples

test "a recall reads back from its file" {
  for draft in [samples.kettles(), samples.oat_bars(), samples.blank()] {
    expect read(write(draft)) == draft
  }
}

test "a file is refused if any part of it would be ignored" {
  text = json.encode(samples.kettles())
  for (right, wrong) in [
    (`"exceptions"`, `"exception"`),
    (`"id":2`, `"id":1`),
    (`"segment_id":2`, `"segment_id":9`),
    (`"segment_id":2`, `"segment_id":1`),
    (`"segment_id":2`, `"segment_id":4`),
    (`"segment_id":4`, `"segment_id":1`),
  ] {
    expect read(text.replace(right, wrong)) is none
  }
}
