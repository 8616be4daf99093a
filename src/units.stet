// Sizes and times, as people write and read them.
import settings

// The model's clock. An Int would overflow on a huge heap that is scanned very slowly.
pub type Micros = i128

// The program runs in steps of one millisecond.
pub const step_micros = 1000

pub data ByteSize { bytes: Size }

pub ByteSize is Shown {
  fn text(self) -> Text { "{@bytes}" }
}

pub ByteSize is FromText {
  misfit = "must be a size such as 4096, 500kB or 64MiB, up to 64PiB"

  fn read(text: Str) -> ByteSize? {
    ByteSize { bytes: try Size.of(try settings.SizeBase.decimal.parse_size(text)) }
  }
}

fn rounded_tenths(amount: i128, unit: i128) -> i128 {
  require amount >= 0 and unit > 0

  (amount * 10 + unit / 2) / unit
}

// Writes `amount / unit` to one decimal place.
pub fn tenths(amount: i128, unit: i128) -> Text {
  rounded = rounded_tenths(amount, unit)
  "{rounded / 10}.{rounded % 10}"
}

pub fn size_text(bytes: i128) -> Text {
  require bytes >= 0

  if bytes < 1024 { return "{bytes} B" }
  var unit: i128 = 1024
  for name in ["KiB", "MiB", "GiB", "TiB"] {
    if rounded_tenths(bytes, unit) < 1024 * 10 { return "{tenths(bytes, unit)} {name}" }
    unit *= 1024
  }

  "{tenths(bytes, unit)} PiB"
}

// Times under a millisecond stay in microseconds, so that a short stall never reads as none.
pub fn time_text(time: Micros) -> Text {
  require time >= 0

  if time == 0 { return "0" }
  if time < 1000 { return "{time} us" }
  if rounded_tenths(time, 1000) < 10_000 * 10 { return "{tenths(time, 1000)} ms" }
  "{tenths(time, 1_000_000)} s"
}

// Writes a place in the trace, exactly.
pub fn position_text(step: Size) -> Text { "{step / 1000}.{(step % 1000).zero_pad(3)} s" }
