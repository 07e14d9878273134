import ./fixtures { toasters }

fn echo(typed: Str) -> Text {
  reading = parse(toasters(), typed) catch problem { return problem.reason }
  reading.text(toasters())
}

test "a code reads back, however it's typed" {
  expect echo(each("A1-150326-07", "a1 150326 07", "A115032607")) == "A1-150326-07"
  expect echo("A1-1?0326-07") == "A1-1?0326-07"
  expect echo("A1-??????-07") == "A1-??????-07"
}

test "a code that can't be read says why" {
  expect echo("A1-1503") == "A code has 10 characters, and this has 6."
  expect echo("A1-150326-é") == "A code has only letters and digits."
  expect echo("A1-310426-07") == "Date can't be 310426."
  expect echo("Z?-150326-07") == "Model can't be Z?."
  expect echo(each("A?-150326-0?", "A1-??0326-07")) == too_many_gaps().reason
}
