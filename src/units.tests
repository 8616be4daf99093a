import big { Nat }

test "sizes are read in decimal and binary units" {
  expect ByteSize.read("4096") == ByteSize { bytes: 4096 }
  expect ByteSize.read("500kB") == ByteSize { bytes: 500_000 }
  expect ByteSize.read("1.5MiB") == ByteSize { bytes: 1_572_864 }
  expect ByteSize.read("64PiB") == ByteSize { bytes: 1 << 56 }
  expect ByteSize.read(each("", "-1", "0.5", "lots", "65PiB")) is none
}

const written_units: List<(Text, Int)> = [
  ("B", 1),
  (" b", 1),
  ("kB", 1000),
  ("KiB", 1 << 10),
  ("M", 1_000_000),
  (" Gi", 1 << 30),
  ("TB", 1_000_000_000_000),
  ("PiB", 1 << 50),
]

type Digit = Int where 0 <= it <= 9
type Digits = List<Digit> where 1 <= it.size <= 30
type Places = Int where 0 <= it <= 45

// The number is the digits over 10 to the power of the places, however it's written.
test "a size with a unit is its exact value, rounded down" (drawn: Digits, places: Places) {
  (name, unit) = each(written_units)
  digits = drawn.map(digit => "{digit}").join("").pad_start(places, '0')
  point = digits.size - places
  number = each("{digits[..point]}.{digits[point..]}", "{digits}e-{places}", "0.{digits}E+{point}")

  exact = (Nat.parse_decimal(digits) else panic("they're digits")).mul(Nat.from_u64(u64(unit)))
  division = exact.div_rem(Nat.from_u64(10).pow(places)) else panic("a power of ten isn't 0")
  bytes = division.quotient.to_u64().map(whole => Size.of(whole)) else none
  expect ByteSize.read("{number}{name}")?.bytes == bytes
  expect ByteSize.read("-{number}{name}") is none
  if not division.remainder.is_zero() and unit == 1 { expect ByteSize.read(number) is none }
}

test "the fraction is dropped before the limit applies, and with any exponent" {
  expect ByteSize.read(each("72057594037927936.9B", "64.0000000000000001PiB"))?.bytes == 1 << 56
  expect ByteSize.read(each("1e-400PiB", "1e-99999999999999999999B", "0e99999B"))?.bytes == 0
  expect ByteSize.read("1234567890123456789012e-19kB")?.bytes == 123_456
  expect ByteSize.read(each("72057594037927937.1B", "1.5e17B", "1.5e99999999999999999999B")) is none
}

test "a fraction doesn't excuse a missing number, a sign or a wrong unit" {
  expect ByteSize.read(each("B", ".B", "1.5 ", "1.5e", "1.5.5B", "+1.5B", "-0.0B", "1.5BB", "1.5m"))
    is none
}

expect size_text(1023) == "1023 B"
expect size_text(1536) == "1.5 KiB"
expect size_text(1_048_575) == "1.0 MiB"
expect size_text(64 << 20) == "64.0 MiB"
expect size_text(1 << 56) == "64.0 PiB"

expect time_text(0) == "0"
expect time_text(7) == "7 us"
expect time_text(1950) == "2.0 ms"
expect time_text(9_999_950) == "10.0 s"
expect time_text(12_340_000) == "12.3 s"

expect position_text(2005) == "2.005 s"

// Each unit has its name, its size, and the figure at which the next one takes over.
const size_units: List<(Text, Int, Int)> = [
  ("B", 1, 1024),
  ("KiB", 1 << 10, 1024),
  ("MiB", 1 << 20, 1024),
  ("GiB", 1 << 30, 1024),
  ("TiB", 1 << 40, 1024),
  ("PiB", 1 << 50, 1024),
]

const time_units: List<(Text, Int, Int)> = [
  ("us", 1, 1000),
  ("ms", 1000, 10_000),
  ("s", 1_000_000, 1_000_000),
]

// The text reads back as the amount, to the nearest tenth of a unit that suits its figure.
fn expect_written_well(text: Str, amount: Int, units: [(Text, Int, Int)]) {
  (figure, name) = text.cut(' ')
  (_, unit, limit) = units.first_where(unit => name == unit.0[..]) else panic("the unit is known")
  written = Tenths.read(figure) else panic("the figure is a number")
  expect 10 <= written.units < limit * 10
  expect (written.units * unit - amount * 10).abs() * 2 <= unit
}

type Tenths = Decimal(1)

// Tries amounts at every scale of distance from where each unit ends.
test "a size or a time is rounded to a tenth, in the unit that suits the result" {
  (sign, shift, nudge) = (each(-1, 1), each(1..=30), each(-1, 0, 1))
  for (_, unit, limit) in size_units[..5] {
    size = unit * limit + sign * ((unit * limit) >> shift) + nudge
    expect_written_well(size_text(size), size, size_units)
  }

  for (_, unit, limit) in time_units[..2] {
    time = unit * limit + sign * ((unit * limit) >> shift) + nudge
    expect_written_well(time_text(time), time, time_units)
  }
}
