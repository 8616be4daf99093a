// How long each kind of object lives, read from a CSV file.
part proofs/rounding

import csv
import time
import ./input_file { BadInput }
import ./population { Lifetime, StepCount }
import ./units { Percent, hundred_percent }

pub type Portion = Percent where 0 <= it <= 100

// The part of a kind's bytes that has one lifetime.
pub data Share { percent: Portion, lifetime: Lifetime }

// Bytes that are allocated with one lifetime.
pub data Batch { bytes: Size, lifetime: Lifetime }

// All the shares of one kind.
pub type Mix { shares: List<Share> }
  claim @shares.sum(share => share.percent.units) == hundred_percent.units

data Row { kind: Text, percent: Text, lifetime: Text }
Row is csv.Csv

// Returns the mix of each kind, by its name.
pub fn read(text: Str) -> Map<Text, Mix> {
  var shares_by_kind = Map<Text, List<Share>>()
  input_file.each_row<Row>(text, (line, row) => {
    percent = parse_portion(row.percent, line)
    lifetime = parse_lifetime(row.lifetime) else fail BadInput {
      message: "line {line}: lifetime: must be forever or a time of up to 292 years, as in 20ms or 36h",
    }

    shares_by_kind.get_or_insert(row.kind, []).push(Share { percent, lifetime })
  })

  var mixes = Map<Text, Mix>()
  for kind, shares in shares_by_kind {
    total = shares.sum(share => share.percent.units)
    if total != hundred_percent.units {
      shown = Percent.units(total).text().without_trailing_zeros()
      fail BadInput { message: "the percents of \"{kind}\" add up to {shown}, and not 100" }
    }

    mixes[kind] = Mix { shares }
  }

  mixes
}

// Reads a percent as a budget does. The csv package would refuse one such as 1e2.
fn parse_portion(text: Str, line: Size) -> Portion {
  percent = Percent.read(text) else {
    // These are the csv package's own words for a bad Decimal, including those for an empty cell.
    // So the message is the same as if that package had read the column.
    remark = if text.is_empty() { "is empty, but " } else { "" }
    fail BadInput {
      message: "line {line}: percent: {remark}must be a number with at most 4 decimal places",
    }
  }

  Portion.of(percent) else fail BadInput { message: "line {line}: percent: must be from 0 to 100" }
}

// Rounds up to whole steps, so that an object is never taken for dead too early. Even one that dies
// at once needs its memory for the step that allocates it.
fn parse_lifetime(text: Str) -> Lifetime? {
  claim (result == :forever) == (text == "forever")
  claim if result is some(:steps(count)) {
    time.NanoDuration.read(text) is some(length)
      and length.ns <= count * 1_000_000
      and (count == 1 or length.ns > (count - 1) * 1_000_000)
  }

  if text == "forever" { return :forever }
  length = try time.NanoDuration.read(text)
  if length.ns < 0 { return none }
  :steps(StepCount(max(length.ns.ceil_div(1_000_000), 1)))
}

// Bytes times a percent's units are millionths of a byte, so errors of rounding are counted in
// those.
const one_byte = hundred_percent.units
const half_byte = one_byte / 2

// The batch has the share's lifetime, and its percent of the bytes to within so many half bytes.
spec fn Share.is_given(self, batch: Batch, bytes: Int, halves: Int) -> Bool {
  error = batch.bytes * one_byte - bytes * @percent.units
  batch.lifetime == @lifetime and -halves * half_byte <= error <= halves * half_byte
}

// Each share above 0% has its own batch, in order. Rounding adds at most half a byte for each.
spec fn are_given(shares: [Share], batches: [Batch], bytes: Int) -> Bool {
  used = shares.filter(share => share.percent.units > 0)
  batches.size == used.size
    and every at in 0..used.size { used[at].is_given(batches[at], bytes, at + 1) }
}

pub spec fn Mix.is_divided_into(self, batches: [Batch], bytes: Int) -> Bool {
  are_given(@shares, batches, bytes)
}

// Divides bytes among the lifetimes. The last share takes whatever rounding has left.
pub fn Mix.split(self, bytes: Size) -> List<Batch> {
  claim result.sum(batch => batch.bytes) == bytes
  claim @is_divided_into(result, bytes)

  var batches = List<Batch>(), bytes_left = bytes, units_left = hundred_percent.units
  for at, share in @shares {
    invariant units_left == hundred_percent.units - @shares[..at].sum(share => share.percent.units)
    invariant batches.sum(batch => batch.bytes) + bytes_left == bytes
    invariant if units_left == 0 { bytes_left == 0 }

    // What's left is off by at most half a byte for each batch so far.
    invariant -batches.size * half_byte
      <= bytes_left * one_byte - bytes * units_left
      <= batches.size * half_byte

    units = share.percent.units
    if units == 0 { continue }
    part = bytes_left.mul_div(units, units_left, :half_even) else panic("a share is within 100%")
    proof rounding_adds_little(bytes, bytes_left, units_left, units, part, batches.size)
    batches.push(Batch { bytes: part, lifetime: share.lifetime })
    bytes_left -= part
    units_left -= units
  }

  batches
}

// Divides one kind's bytes, a row at a time. It rounds the kind's running total, since rounding
// each row alone could lose a small share from every one of them.
pub type Divider { pub readonly mix: Mix, pub readonly total: Size, given: List<Batch> }
  // However the bytes came, each lifetime has been given its percent of them all.
  claim @mix.is_divided_into(@given, @total)
  claim @given.sum(batch => batch.bytes) == @total

pub fn Divider.new(take mix: Mix) -> Divider { Divider { given: mix.split(0), total: 0, mix } }

// These batches are just what it has given since it was `before`.
pub spec fn Divider.has_given(self, batches: [Batch], before: Divider) -> Bool {
  @mix == before.mix
    and batches.size == @given.size
    and before.given.size == @given.size
    and every at, batch in batches {
      batch.lifetime == @given[at].lifetime
        and batch.bytes == @given[at].bytes - before.given[at].bytes
    }
}

pub fn Divider.divide(edit self, bytes: Size) -> List<Batch> {
  claim result.sum(batch => batch.bytes) == bytes
  claim @has_given(result, old self) and @total == old @total + bytes

  @total += bytes
  before = replace(edit @given, @mix.split(@total))

  // No share shrinks as the total grows: one more byte adds 0 or 1 to a part, and to what it
  // leaves.
  List.filled_by(@given.size, at => Batch {
    ..@given[at],
    bytes: @given[at].bytes - before[at].bytes,
  })
}
