// Sizes, times and percents, as people write and read them.
import decimal
import settings

// The model's clock. An Int would overflow on a huge heap that is scanned very slowly.
pub type Micros = i128

// The program runs in steps of one millisecond.
pub const step_micros = 1000

// A percent of a kind's bytes, or in a budget. Its `units` are millionths of the whole.
pub type Percent = Decimal(4)
pub const hundred_percent: Percent = 100

// Both the code and its claims use this constant, so a slip in it would get past them.
claim hundred_percent.units == 1_000_000

pub data ByteSize { bytes: Size }

pub ByteSize is Shown {
  fn text(self) -> Text { "{@bytes}" }
}

pub ByteSize is FromText {
  misfit = "must be a size such as 4096, 500kB or 64MiB, up to 64PiB"

  fn read(text: Str) -> ByteSize? {
    ByteSize { bytes: try (common_size(text) else unusual_size(text)) }
  }
}

// Reads most sizes quickly, with or without a unit, such as 4096, 500kB or 1.5MiB.
fn common_size(text: Str) -> Size? { Size.of(try settings.SizeBase.decimal.parse_size(text)) }

const unit_characters = ascii_set_where(c => c is 'a'..='z' | 'A'..='Z' | ' ')

// Reads the sizes that common_size refuses though they have a unit: a fraction of a B (1.5B), less
// than a byte of any unit (0.0009KiB), or more digits than fit in an Int. It drops the fraction of
// a byte.
fn unusual_size(text: Str) -> Size? {
  number = text.trim_end_chars(unit_characters)
  unit = text[number.size..]
  if unit.is_blank() or number.get(0) is some('+' | '-') { return none }
  whole_bytes(try decimal.split(number), try common_size("1{unit}"))
}

fn whole_bytes(number: decimal.Written, unit: Size) -> Size? {
  (digits, scale) = number.significant()
  point = digits.size + scale  // This is negative if zeros come between it and the digits.
  whole_digits = digits.first_bytes(max(point, 0))
  whole = try decimal.from_digits(try "0{whole_digits}".to_int(), max(scale, 0), 0)

  // Long multiplication of the fraction, from its last digit. Only what's carried is whole bytes.
  var carried = 0
  for digit in reverse digits.bytes[whole_digits.size..] {
    carried = (carried + Int(digit - '0') * unit) / 10
  }

  for _ in point..0 {
    if carried == 0 { break }
    carried /= 10
  }

  Size.of(i128(whole) * unit + carried)
}

fn rounded_tenths(amount: i128, unit: i128) -> i128 {
  require amount >= 0 and unit > 0

  (amount * 10 + unit / 2) / unit
}

// Writes `amount / unit` to one decimal place.
pub fn tenths(amount: i128, unit: i128) -> Text {
  rounded = rounded_tenths(amount, unit)
  "{rounded / 10}.{rounded % 10}"
}

pub fn size_text(bytes: i128) -> Text {
  require bytes >= 0

  if bytes < 1024 { return "{bytes} B" }
  var unit: i128 = 1024
  for name in ["KiB", "MiB", "GiB", "TiB"] {
    if rounded_tenths(bytes, unit) < 1024 * 10 { return "{tenths(bytes, unit)} {name}" }
    unit *= 1024
  }

  "{tenths(bytes, unit)} PiB"
}

// Times under a millisecond stay in microseconds, so that a short stall never reads as none.
pub fn time_text(time: Micros) -> Text {
  require time >= 0

  if time == 0 { return "0" }
  if time < 1000 { return "{time} us" }
  if rounded_tenths(time, 1000) < 10_000 * 10 { return "{tenths(time, 1000)} ms" }
  "{tenths(time, 1_000_000)} s"
}

// Writes a place in the trace, exactly.
pub fn position_text(step: Size) -> Text { "{step / 1000}.{(step % 1000).zero_pad(3)} s" }
