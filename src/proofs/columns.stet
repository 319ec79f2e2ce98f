// Why the tables give a number's digits.
part of columns

// The number's last `count` hex digits.
spec fn fixed_hex(number: Int, count: Int) -> [u8] {
  claim result.size == max(count, 0)
  decreases count

  rest = max(number, 0)
  if count <= 0 { [] } else { fixed_hex(rest / 16, count - 1) + [hex_digit(rest % 16)] }
}

proof fn same_digits(number: Int, min_digits: Int, count: Int) {
  require 0 <= count <= 10, min_digits <= count, 0 <= number < 1 << (4 * count)
  require count == max(min_digits, 0) or number >= 1 << (4 * count - 4)
  claim hex(number, min_digits) == fixed_hex(number, count)
  decreases count

  if count > 0 { same_digits(number / 16, min_digits - 1, count - 1) }
}

proof fn digits_fit(number: Int, count: Int) {
  require 0 <= number < 1 << 40, count == max(u64(number).bit_width().ceil_div(4), 2)
  claim hex(number, 2) == fixed_hex(number, count)

  same_digits(number, 2, count)
}

proof fn last_three_digits(number: Int, min_digits: Int) {
  require number >= 0, min_digits >= 3
  claim hex(number, min_digits) == hex(number / 4096, min_digits - 3) + fixed_hex(number % 4096, 3)
}

proof fn low_digits(offset: Int) {
  require 0 <= offset <= Int.max_value()
  claim hex(offset, 8)
    == hex(offset >> low_offset_bits, 2)
      + fixed_hex((offset >> 12) & 0xfff, 3)
      + fixed_hex(offset & 0xfff, 3)

  last_three_digits(offset, 8)
}

// The bytes that `store_le32` writes.
spec fn bytes_of(word: u32) -> [u8] {
  [u8.wrap(word), u8.wrap(word >> 8), u8.wrap(word >> 16), u8.wrap(word >> 24)]
}

proof fn triple_has_digits(n: Int) {
  require 0 <= n < 1 << 12
  claim bytes_of(hex_triples[n]) == fixed_hex(n, 3) + "\t".bytes

  prove hex_triples[n] == hex_triple(n)
}

proof fn decimal_has_digits(n: Int) {
  require 0 <= n < 1000
  claim bytes_of(decimals[n])[..Int(decimals[n] >> 24) & 3] == signed_decimal(n)

  prove decimals[n] == small_decimal(n)

  unfold decimal(n) 3
}
