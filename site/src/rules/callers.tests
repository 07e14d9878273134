import ./fixtures { toasters }
import ./readings

fn said(typed: Str) -> Text { aloud(toasters(), readings.parse(toasters(), typed)) }

test "a caller reads out only what they can see" {
  expect said("A1-1?0326-09") == "Alfa one, one something zero three two six, zero nine"
  expect said("C7-??????-48") == "Charlie seven, then a gap, four eight"
}
