test "sizes are read in decimal and binary units" {
  expect ByteSize.read("4096") == ByteSize { bytes: 4096 }
  expect ByteSize.read("500kB") == ByteSize { bytes: 500_000 }
  expect ByteSize.read("1.5MiB") == ByteSize { bytes: 1_572_864 }
  expect ByteSize.read("64PiB") == ByteSize { bytes: 1 << 56 }
  expect ByteSize.read(each("", "-1", "0.5", "lots", "65PiB")) is none
}

expect size_text(1023) == "1023 B"
expect size_text(1536) == "1.5 KiB"
expect size_text(1_048_575) == "1.0 MiB"
expect size_text(64 << 20) == "64.0 MiB"
expect size_text(1 << 56) == "64.0 PiB"

expect time_text(0) == "0"
expect time_text(7) == "7 us"
expect time_text(1950) == "2.0 ms"
expect time_text(9_999_950) == "10.0 s"
expect time_text(12_340_000) == "12.3 s"

expect position_text(2005) == "2.005 s"

// Each unit has its name, its size, and the figure at which the next one takes over.
const size_units: List<(Text, Int, Int)> = [
  ("B", 1, 1024),
  ("KiB", 1 << 10, 1024),
  ("MiB", 1 << 20, 1024),
  ("GiB", 1 << 30, 1024),
  ("TiB", 1 << 40, 1024),
  ("PiB", 1 << 50, 1024),
]

const time_units: List<(Text, Int, Int)> = [
  ("us", 1, 1000),
  ("ms", 1000, 10_000),
  ("s", 1_000_000, 1_000_000),
]

// The text reads back as the amount, to the nearest tenth of a unit that suits its figure.
fn expect_written_well(text: Str, amount: Int, units: [(Text, Int, Int)]) {
  (figure, name) = text.cut(' ')
  (_, unit, limit) = units.first_where(unit => name == unit.0[..]) else panic("the unit is known")
  written = Tenths.read(figure) else panic("the figure is a number")
  expect 10 <= written.units < limit * 10
  expect (written.units * unit - amount * 10).abs() * 2 <= unit
}

type Tenths = Decimal(1)

// Tries amounts at every scale of distance from where each unit ends.
test "a size or a time is rounded to a tenth, in the unit that suits the result" {
  (sign, shift, nudge) = (each(-1, 1), each(1..=30), each(-1, 0, 1))
  for (_, unit, limit) in size_units[..5] {
    size = unit * limit + sign * ((unit * limit) >> shift) + nudge
    expect_written_well(size_text(size), size, size_units)
  }

  for (_, unit, limit) in time_units[..2] {
    time = unit * limit + sign * ((unit * limit) >> shift) + nudge
    expect_written_well(time_text(time), time, time_units)
  }
}
