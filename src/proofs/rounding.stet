// Why dividing a row's bytes one share at a time keeps each near its percent.
part of lifetimes

// One share's part, and what it leaves, are off by at most half a byte more than what it was given.
proof fn rounding_adds_little(
  bytes: Int,
  left: Int,
  units_left: Int,
  units: Int,
  part: Int,
  halves: Int,
) {
  require 0 < units <= units_left and halves >= 0
  require -halves * half_byte <= left * one_byte - bytes * units_left <= halves * half_byte
  require -units_left <= 2 * (part * units_left - left * units) <= units_left

  spec bound = (halves + 1) * half_byte
  claim -bound <= part * one_byte - bytes * units <= bound
  claim -bound <= (left - part) * one_byte - bytes * (units_left - units) <= bound

  spec error = left * one_byte - bytes * units_left
  spec most = halves * half_byte
  prove -most * units_left <= error * units <= most * units_left
}
