import ./budget
import ./fixtures { mistake }

fn read_rows(rows: Str) -> Map<Text, Mix> { read("kind,percent,lifetime\n{rows}") }

fn split(rows: Str, bytes: Size) -> List<Batch> {
  mixes = read_rows(rows)
  mix = mixes.get("a") else panic("the test gives kind a")
  mix.split(bytes)
}

test "bytes are divided among a kind's lifetimes" {
  expect split("a,90,20ms\nb,100,1s\na, 9.5 ,1m30s\na,0.5,forever\na,0,1s\n", 1000) == [
    Batch { bytes: 900, lifetime: :steps(20) },
    Batch { bytes: 95, lifetime: :steps(90_000) },
    Batch { bytes: 5, lifetime: :forever },
  ]
}

test "each share is within a byte or two of its percent" (bytes: u32) {
  batches = split("a,33.3333,1ms\na,0.0001,2ms\na,66.6666,3ms\n", bytes)
  expect batches.sum(batch => batch.bytes) == bytes
  for at, units in [333_333, 1, 666_666] {
    expect (batches[at].bytes * 1_000_000 - Int(bytes) * units).abs() < 2_000_000
  }
}

type Units = Int where 0 <= it <= 1_000_000

// The cuts divide 100% into shares.
fn mix_of(cuts: [Units]) -> Mix {
  var shares = List<Share>(), start = 0
  for end in cuts.sorted() + [1_000_000] {
    shares.push(Share { percent: Percent.units(end - start), lifetime: :steps(shares.size + 1) })
    start = end
  }

  Mix { shares }
}

fn expect_same_as_one_row(mix: Mix, rows: [Size]) {
  var divider = Divider.new(mix)
  batches = rows.flat_map(bytes => divider.divide(bytes))
  for whole in mix.split(rows.sum()) {
    parts = batches.filter(batch => batch.lifetime == whole.lifetime)
    expect parts.sum(batch => batch.bytes) == whole.bytes
  }
}

test "rows are given the same lifetimes as one row of all their bytes" (
  cuts: List<Units>,
  rows: List<u32>,
) {
  expect_same_as_one_row(mix_of(cuts), rows.map(bytes => Size(bytes)))
}

// Eighths often round from exactly half a byte.
test "no share shrinks as bytes come one at a time" {
  cuts = [each(0..=8), each(0..=8), 4].map(eighths => Units(eighths * 125_000))
  expect_same_as_one_row(mix_of(cuts), List.filled(40, Size(1)))
}

test "a lifetime is rounded up to at least one step" {
  expect parse_lifetime(each("0", "1ns", "1ms")) == :steps(1)
  expect parse_lifetime("1001us") == :steps(2)
}

type Exponent = Int where -8 <= it <= 8

// Each percent is written in many ways, with its point moved and an exponent to make up for that.
test "a kind's percent is read in any spelling, as a budget's is" (
  units: Units,
  exponent: Exponent,
) {
  digits = units.zero_pad(12) + "0000"
  point = 8 - exponent
  power = each("e{exponent}", "E{if exponent < 0 { "-" } else { "+" }}{exponent.abs().zero_pad(2)}")
  text = "{each("", "+")}{digits[..point]}.{digits[point..]}{power}"

  percent = Percent.units(units)
  expect budget.parse(["lost={text}"]).lost == percent
  mixes = read_rows("a,{text},1ms\na,{100 - percent},2ms\n")
  expect mixes.get("a").map(mix => mix.shares[0].percent.units) == units
}

test "a percent is refused if it's out of range, too fine, or not just a number" {
  expect mistake(() => read_rows("a,{each("1e3", "1.000001e2", "-1e0")},1s\n"))
    == "line 2: percent: must be from 0 to 100"
  expect mistake(
    () => read_rows("a,{each("100%", "1e2%", "1e-5", "1.00001e0", "1e", "e2", "all")},1s\n")
  ) == "line 2: percent: must be a number with at most 4 decimal places"
  expect mistake(() => read_rows("a,,1s\n"))
    == "line 2: percent: is empty, but must be a number with at most 4 decimal places"
}

test "a mistake is reported with its place" {
  expect mistake(() => read_rows("a,60,1s\na,39.5,2s\n"))
    == `the percents of "a" add up to 99.5, and not 100`
  expect mistake(() => read_rows("a,100,{each("-1ms", "5", "soon")}\n"))
    == "line 2: lifetime: must be forever or a time of up to 292 years, as in 20ms or 36h"
  expect mistake(() => read_rows("a,101,1s\na,-1,1s\n")) == "line 2: percent: must be from 0 to 100"
  expect mistake(() => read_rows("a,100\n"))
    == "line 2: a row has a different number of cells than the header"
}
