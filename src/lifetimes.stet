// How long each kind of object lives, read from a CSV file.
import csv
import time
import ./population { Lifetime, StepCount }

pub type Percent = Decimal(4)
pub type Portion = Percent where 0 <= it <= 100, "must be from 0 to 100"

// The part of a kind's bytes that has one lifetime.
pub data Share { percent: Portion, lifetime: Lifetime }

// Bytes that are allocated with one lifetime.
pub data Batch { bytes: Size, lifetime: Lifetime }

// All the shares of one kind.
pub type Mix { shares: List<Share> }
  claim @shares.sum(share => share.percent.units) == 1_000_000

// A mistake in one of the user's files.
pub data BadInput { message: Text }

data Row { kind: Text, percent: Portion, lifetime: Text }
Row is csv.Csv

// Returns the mix of each kind, by its name.
pub fn read(text: Str) -> Map<Text, Mix> {
  var shares_by_kind = Map<Text, List<Share>>()
  each_row<Row>(text, (line, row) => {
    lifetime = parse_lifetime(row.lifetime) else fail BadInput {
      message: "line {line}: lifetime: must be forever or a time such as 20ms",
    }

    shares_by_kind.get_or_insert(row.kind, []).push(Share { percent: row.percent, lifetime })
  })

  var mixes = Map<Text, Mix>()
  for kind, shares in shares_by_kind {
    total = shares.sum(share => share.percent.units)
    if total != 1_000_000 {
      shown = Percent.units(total).text().without_trailing_zeros()
      fail BadInput { message: "the percents of \"{kind}\" add up to {shown}, and not 100" }
    }

    mixes[kind] = Mix { shares }
  }

  mixes
}

// Passes on each row of a CSV file, with its line number.
pub fn each_row<T: csv.Csv + Owned>(text: Str, handle: fn(Size, T) fails BadInput) {
  {
    var reader = csv.named_reader(text, ',')
    while reader.next() {
      handle(reader.line, reader.decode<T>(csv.RecordOptions { trim_cells: true }))
    }
  } catch failure {
    match failure {
      csv.ParseError(e) => fail BadInput { message: "line {e.line}: {e.kind.message()}" }
      csv.RecordError(e) => fail BadInput { message: "line {e.line}: {e.column}: {e.message}" }
      BadInput(e) => fail e
    }
  }
}

// Rounds up to whole steps, so that an object is never taken for dead too early. Even one that dies
// at once needs its memory for the step that allocates it.
fn parse_lifetime(text: Str) -> Lifetime? {
  if text == "forever" { return :forever }
  length = try time.NanoDuration.read(text)
  if length.ns < 0 { return none }
  :steps(StepCount(max(length.ns.ceil_div(1_000_000), 1)))
}

// Divides bytes among the lifetimes. The last share takes whatever rounding has left.
pub fn Mix.split(self, bytes: Size) -> List<Batch> {
  claim result.sum(batch => batch.bytes) == bytes

  var batches = List<Batch>(), bytes_left = bytes, units_left = 1_000_000
  for at, share in @shares {
    invariant units_left == 1_000_000 - @shares[..at].sum(share => share.percent.units)
    invariant batches.sum(batch => batch.bytes) + bytes_left == bytes
    invariant if units_left == 0 { bytes_left == 0 }

    units = share.percent.units
    if units == 0 { continue }
    part = bytes_left.mul_div(units, units_left, :half_even) else panic("a share is within 100%")
    batches.push(Batch { bytes: part, lifetime: share.lifetime })
    bytes_left -= part
    units_left -= units
  }

  batches
}
