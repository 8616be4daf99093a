// What the program allocates, and when, read from a CSV trace.
import csv
import time
import ./input_file { BadInput }
import ./lifetimes { Batch, Divider, Mix }
import ./population { StepCount }
import ./units { ByteSize }

// One row of the trace: a stretch of the program's running time, in which it allocates evenly.
pub data Phase { steps: StepCount, batches: List<Batch> }

pub fn Phase.bytes(self) -> Size { @batches.sum(batch => batch.bytes) }

pub type Workload {
  pub readonly phases: List<Phase> = [],
  pub readonly steps: Size = 0,
  pub readonly bytes: Size = 0,
}
  claim @steps == @phases.sum(phase => phase.steps)
  claim @bytes == @phases.sum(phase => phase.batches.sum(batch => batch.bytes))

data Row { duration: Text, bytes: ByteSize, kind: Text }
Row is csv.Csv

pub fn read(text: Str, mixes: Map<Text, Mix>) -> Workload {
  var workload = Workload {}
  var kinds = Map.of_pairs(mixes.map((kind, mix) => (kind, Divider.new(mix))))
  input_file.each_row<Row>(text, (line, row) => {
    invariant divided_bytes(kinds) == workload.bytes

    workload.add_row(row, edit kinds) catch e {
      fail BadInput { message: "line {line}: {e.message}" }
    }
  })

  if workload.phases.is_empty() { fail BadInput { message: "the trace has no rows" } }
  workload
}

spec fn divided_bytes(kinds: Map<Text, Divider>) -> Int {
  kinds.values().sum(divider => divider.total)
}

fn Workload.add_row(edit self, row: Row, edit kinds: Map<Text, Divider>) {
  // The kinds' running totals have all the earlier rows in them, so no small share is lost.
  proved require divided_bytes(kinds) == @bytes

  claim divided_bytes(kinds) == @bytes
  claim if succeeds { @bytes == old @bytes + row.bytes.bytes }

  // The row becomes one more phase, as long as it says, and with the lifetimes of its own kind.
  claim if succeeds {
    @phases.last() is some(phase)
      and @phases == old @phases + [phase]
      and time.NanoDuration.read(row.duration)?.ns == phase.steps * 1_000_000
      and if row.bytes.bytes > 0 {
        (old kinds).get(row.kind) is some(before)
          and kinds.get(row.kind) is some(after)
          and after.has_given(phase.batches, before)
      }
  }

  steps = parse_steps(row.duration) else fail BadInput {
    message: "duration: must be whole milliseconds from 1ms to 292 years, as in 250ms or 36h",
  }

  all_bytes = Size.of(@bytes + row.bytes.bytes)
    else fail BadInput { message: "the trace allocates more than 64 PiB in all" }
  all_steps = Size.of(@steps + steps)
    else fail BadInput { message: "the trace lasts more than two million years" }

  // An idle row needs no kind.
  batches: List<Batch> = if row.bytes.bytes == 0 {
    []
  } else {
    edit divider = kinds.get(row.kind)
      else fail BadInput { message: "kind: no lifetimes are given for \"{row.kind}\"" }

    divider.divide(row.bytes.bytes)
  }

  @phases.push(Phase { steps, batches })
  @bytes = all_bytes
  @steps = all_steps
}

fn parse_steps(text: Str) -> StepCount? {
  length = try time.NanoDuration.read(text)
  if length.ns % 1_000_000 != 0 { return none }
  StepCount.of(length.ns / 1_000_000)
}
