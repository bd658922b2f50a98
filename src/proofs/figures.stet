part of figures

proof fn digits_join(high: [u8], low: [u8]) {
  claim value_of_digits(high + low, 10)
    == value_of_digits(high, 10) * pow10(low.size) + value_of_digits(low, 10)
  decreases low.size

  if low.size > 0 { digits_join(high, low[..low.size - 1]) }
}

proof fn digits_are_small(digits: [u8]) {
  require every byte in digits { '0' <= byte <= '9' }
  claim value_of_digits(digits, 10) < pow10(digits.size)
  decreases digits.size

  if digits.size > 0 { digits_are_small(digits[..digits.size - 1]) }
}

proof fn zeros_are_nothing(count: Int) { claim value_of_digits(repeated_byte('0', count), 10) == 0 }

proof fn padded_digits(units: Int, width: Int) {
  require units >= 0

  spec digits = signed_decimal(units).pad_start(width, '0')
  claim are_digits(digits) and value_of_digits(digits, 10) == units

  spec count = width - signed_decimal(units).char_count()
  zeros_are_nothing(count)
  digits_join(repeated_byte('0', count), signed_decimal(units))
}

// The digits that are cut off are all zeros, so the rest read as the whole number.
proof fn point_reads_back(digits: [u8], scale: Int, shown: Int) {
  require are_digits(digits) and 1 <= shown <= scale < digits.size
  require value_of_digits(digits, 10) % pow10(scale - shown) == 0

  spec point = digits.size - scale
  spec whole = digits[..point]
  spec fraction = digits[point..point + shown]
  claim unsigned_number_in(whole + ['.'] + fraction, scale) == value_of_digits(digits, 10)

  spec rest = digits[point + shown..]
  spec text = whole + ['.'] + fraction
  prove digits == whole + fraction + rest
  digits_join(whole + fraction, rest)
  digits_join(whole, fraction)
  digits_are_small(rest)
  pow10_of_sum(shown, scale - shown)
  prove value_of_digits(rest, 10) == 0
  prove text.find_where(byte => byte == '.') == point
}

// The same, where all of the places are cut off.
proof fn whole_reads_back(digits: [u8], scale: Int) {
  require are_digits(digits) and 0 <= scale < digits.size
  require value_of_digits(digits, 10) % pow10(scale) == 0

  spec whole = digits[..digits.size - scale]
  claim unsigned_number_in(whole, scale) == value_of_digits(digits, 10)

  spec rest = digits[digits.size - scale..]
  digits_join(whole, rest)
  digits_are_small(rest)

  // The places are a multiple of pow10(scale), and are less than it.
  prove value_of_digits(rest, 10) == 0
}
