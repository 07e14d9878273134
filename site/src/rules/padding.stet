// Facts about numbers that are printed with leading zeros, for the proofs about segments and dates.

pub spec fn is_digits(text: [u8]) -> Bool {
  text.size > 0 and every byte in text { '0' <= byte <= '9' }
}

// Whether a number can be printed with this many digits.
pub spec fn fits(number: Int, width: Int) -> Bool {
  decreases width

  number >= 0 and width >= 1 and (number < 10 or fits(number / 10, width - 1))
}

pub proof fn padding_reads_back(number: Int, width: Int) {
  require fits(number, width) and number <= Int.max_value()

  spec text = zero_padded(number, width)
  claim text.size == width and is_digits(text)
  claim text.parse_digits(10) == some(number) and value_of_digits(text, 10) == number
}

// At a given width, a number has only one spelling.
pub proof fn digits_print_back(text: [u8]) {
  require is_digits(text)
  claim fits(value_of_digits(text, 10), text.size)
  claim text == zero_padded(value_of_digits(text, 10), text.size)
  decreases text.size

  if text.size > 1 { digits_print_back(text[..text.size - 1]) }
}

pub proof fn typed_fits(text: [u8], width: Int) {
  require text.size <= width
  claim if is_digits(text) { fits(value_of_digits(text, 10), width) }
  decreases text.size

  if text.size > 1 { typed_fits(text[..text.size - 1], width - 1) }
}

pub proof fn padding_joins(left: Int, left_width: Int, right: Int, right_width: Int) {
  require fits(left, left_width) and left <= Int.max_value()
  require fits(right, right_width) and right <= Int.max_value()
  claim zero_padded(left, left_width) + zero_padded(right, right_width)
    == zero_padded(left * 10.power(right_width) + right, left_width + right_width)

  padding_reads_back(left, left_width)
  padding_reads_back(right, right_width)
  value_of_joined(zero_padded(left, left_width), zero_padded(right, right_width))
  digits_print_back(zero_padded(left, left_width) + zero_padded(right, right_width))
}

proof fn value_of_joined(left: [u8], right: [u8]) {
  claim value_of_digits(left + right, 10)
    == value_of_digits(left, 10) * 10.power(right.size) + value_of_digits(right, 10)
  decreases right.size

  if right.size > 0 { value_of_joined(left, right[..right.size - 1]) }
}
