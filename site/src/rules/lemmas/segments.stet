part of segments

// What `read` needs of a label to find its value.
spec fn reads_back(segment: Segment, value: Int) -> Bool {
  label = on_label(segment, value)
  match segment.kind {
    :listed(_) => true
    :number(digits, _) => label.size == digits and label.parse_digits(10) == some(value)
    :date(_, _) => {
      date = time.date_of_epoch_day(value)
      2000 <= date.year <= 2099 and time.epoch_day(date) == value
    }
  }
}

proof fn made_reads_back(segment: Segment, value: Int) {
  require was_made(segment, value)
  claim reads_back(segment, value) and is_code_text(on_label(segment, value))

  match segment.kind {
    :listed(_) => {}
    :number(digits, values) => {
      smaller_fits(value, values.last, digits)
      padding_reads_back(value, digits)
    }
    :date(_, days) => {
      time.epoch_day_is_monotonic(time.date_of_epoch_day(value), time.date_of_epoch_day(days.first))
      time.epoch_day_is_monotonic(time.date_of_epoch_day(days.last), time.date_of_epoch_day(value))
    }
  }
}

proof fn labels_read_back(segment: Segment, text: [u8]) {
  claim every value: Int {
    if was_made(segment, value) { reads_back(segment, value) }
  } by {
    made_reads_back(segment, value)
  }

  claim if is_digits(text) { text == zero_padded(value_of_digits(text, 10), text.size) }

  if is_digits(text) { digits_print_back(text) }
}

// Trying the whole alphabet in a smudge finds every label that looks the same, and no other.
pub proof fn alphabet_finds_lookalikes(segment: Segment, value: Int, label: [u8], position: Int) {
  about are_alike_but_for(position, on_label(segment, value), label)

  require was_made(segment, value) and 0 <= position < label.size

  spec other = on_label(segment, value)
  claim are_alike_but_for(position, other, label) == any character in alphabet {
    other == label[..position] + character + label[position + 1..]
  }

  alphabet_is_complete()
  made_reads_back(segment, value)
  if are_alike_but_for(position, other, label) {
    prove is_code_text([other[position]])
    prove other == label[..position] + [other[position]] + label[position + 1..]
  }
}

proof fn alphabet_is_complete() {
  claim every character in alphabet { character.size == 1 }
  claim every byte: u8 {
    if is_code_text([byte]) {
      any character in alphabet { character == [byte] }
    }
  }
}
