import ./fixtures { mistake, trace }

test "each row becomes a phase" {
  workload = trace("10ms,1KiB,cache\r\n\r\n1.5s, 2kB, request\r\n1m,0,\r\n")
  expect workload.steps == 61_510 and workload.bytes == 3024
  expect workload.phases == [
    Phase { steps: 10, batches: [Batch { bytes: 1024, lifetime: :forever }] },
    Phase {
      steps: 1500,
      batches: [
        Batch { bytes: 1800, lifetime: :steps(5) },
        Batch { bytes: 200, lifetime: :steps(50) },
      ],
    },
    Phase { steps: 60_000, batches: [] },
  ]
}

test "a mistake is reported with its place" {
  expect mistake(() => trace("")) == "the trace has no rows"
  expect mistake(() => trace("1s,1,cache\n{each("0", "-1s", "1500us", "10", "")},1,cache"))
    == "line 3: duration: must be whole milliseconds from 1ms to 292 years, as in 250ms or 36h"
  expect mistake(() => trace("1s,-1,cache"))
    == "line 2: bytes: must be a size such as 4096, 500kB or 64MiB, up to 64PiB"
  expect mistake(() => trace("1s,1,other")) == `line 2: kind: no lifetimes are given for "other"`
}

test "totals that are too large to count are refused" {
  expect mistake(() => trace("1s,64PiB,cache\n1s,1,cache"))
    == "line 3: the trace allocates more than 64 PiB in all"
  expect mistake(() => trace("2500000h,0,\n".repeat(8007)))
    == "line 8008: the trace lasts more than two million years"
}

// Changes one byte of a valid trace, or cuts it off there.
test "a damaged trace is read or refused" (position: u16, new_byte: u8?) {
  var rows = copy "10ms,1KiB,cache\n1.5s,\"2kB\",request\n1m,0,\n".bytes
  at = Int(position) % rows.size
  if new_byte is some(byte) { rows[at] = byte } else { rows.truncate(at) }
  workload = trace(rows.utf8_lossy()) catch _ { return }
  expect workload.steps > 0
}
