part of segments

// What `read` needs of a label to find its value.
spec fn reads_back(segment: Segment, value: Int) -> Bool {
  label = on_label(segment, value)
  match segment.kind {
    :listed(_) => true
    :number(digits, _) => label.size == digits and label.parse_digits(10) == some(value)
    :date(_, _) => {
      date = time.date_of_epoch_day(value)
      2000 <= date.year <= 2099 and time.epoch_day(date) == value
    }
  }
}

proof fn made_reads_back(segment: Segment, value: Int) {
  require was_made(segment, value)
  claim reads_back(segment, value) and is_code_text(on_label(segment, value))

  if segment.kind is :number(digits, _) { padding_reads_back(value, digits) }
}

proof fn labels_read_back(segment: Segment, text: [u8]) {
  claim every value: Int {
    if was_made(segment, value) { reads_back(segment, value) }
  } by {
    made_reads_back(segment, value)
  }

  claim if is_digits(text) { text == zero_padded(value_of_digits(text, 10), text.size) }

  if is_digits(text) { digits_print_back(text) }
}

// Trying the whole alphabet in a smudge finds every label that looks the same, and no other.
pub proof fn alphabet_finds_lookalikes(segment: Segment, value: Int, label: [u8], position: Int) {
  about are_alike_but_for(position, on_label(segment, value), label)

  require was_made(segment, value) and 0 <= position < label.size

  spec other = on_label(segment, value)
  claim are_alike_but_for(position, other, label) == any character in alphabet {
    other == label[..position] + character + label[position + 1..]
  }

  // A label has only letters and digits, and the alphabet has them all.
  made_reads_back(segment, value)
}
