// Why padded digits read back as the number that was printed.
part of rounding

proof fn leading_zeros_add_nothing(zeros: Int, text: [u8]) {
  claim value_of_digits(repeated_byte('0', zeros) + text, 10) == value_of_digits(text, 10)
}

proof fn padding_keeps_value(n: Int, width: Int, padded: [u8]) {
  require n >= 0, padded == decimal(n).pad_start(width, '0')
  claim is_numeral(padded, n)

  leading_zeros_add_nothing(width - decimal(n).char_count(), decimal(n))
}
