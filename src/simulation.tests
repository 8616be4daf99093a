import ./fixtures { trace }
import ./runtime { Collection }

fn machine(ceiling: Size) -> Machine { Machine { scan_speed: 100_000, ceiling, pause_micros: 10 } }

test "a phase's bytes are spread over its steps" {
  var births = List<Size>()
  _ = simulate(trace("4ms,10,cache\n1ms,0,"), machine(99), [], now => births.push(now.born))
  expect births == [2, 3, 2, 3, 0]
}

test "live data that is exactly at the ceiling fits, and one byte more doesn't" {
  workload = trace("5ms,900,cache\n20ms,2000,scratch")
  fitting = simulate(workload, machine(1000), setting.presets, _ => {})
  expect fitting.first_excess is none
  expect fitting.runs.all(run => run.runtime.peak == 1000 and run.runtime.lost.stalled > 0)

  expect simulate(workload, machine(999), setting.presets, _ => {}).first_excess == 5
}

test "the peak of the live data is still found after it has passed the ceiling" {
  simulation = simulate(trace("10ms,1000,cache"), machine(250), setting.presets, _ => {})
  expect simulation.first_excess == 2 and simulation.population.peak == 1000
}

type Kind = cache | scratch | request
type Few = Int where 1 <= it <= 30
type Scale = Int where 0 <= it <= 36
data Row { steps: Few, bytes: u16, kind: Kind }
type Rows = List<Row> where 1 <= it.size <= 8

// The scale takes sizes from single bytes up to petabytes.
fn generated_trace(rows: Rows, scale: Scale) -> Workload {
  trace(rows.map(row => "{row.steps}ms,{Int(row.bytes) << scale},{row.kind}").join("\n"))
}

// A slow model of aging. It lists every allocation, and for each step adds up those that are live.
fn live_by_step(workload: Workload) -> List<Int> {
  var objects = List<(Int, Int?)>(), live = List<Int>()
  for phase in workload.phases {
    for step in 0..phase.steps {
      for batch in phase.batches {
        odd = batch.bytes % phase.steps
        extra = if odd * step % phase.steps + odd >= phase.steps { 1 } else { 0 }
        death: Int? = if batch.lifetime is :steps(count) { live.size + count } else { none }
        objects.push((batch.bytes / phase.steps + extra, death))
      }

      now = live.size
      live.push(objects.sum(((bytes, death)) => if death is some(at) and at <= now {
        0
      } else {
        bytes
      }))
    }
  }

  live
}

test "live data, and the verdict on it, match a slow model" (rows: Rows, ceiling: u16) {
  workload = generated_trace(rows, 0)
  expected = live_by_step(workload)
  var live = List<Int>()
  simulation =
    simulate(workload, machine(ceiling), setting.presets, now => { live.push(now.population.live) })

  expect live == expected
  expect simulation.population.peak == expected.max()
  expect simulation.first_excess == expected.find_where(bytes => bytes > ceiling)
}

test "the timer changes neither live data nor the verdict" (rows: Rows, ceiling: u16, timer: Few) {
  workload = generated_trace(rows, 0)
  expected = live_by_step(workload)
  simulation = simulate(workload, Machine { ..machine(ceiling), timer }, setting.presets, now => {
    if now.first_excess is none {
      expect now.runs.all(run => run.runtime.ledger.live == expected[now.population.now - 1])
    }
  })

  expect simulation.first_excess == expected.find_where(bytes => bytes > ceiling)
}

test "with a timer, a program that goes idle loses its garbage and keeps what it had learned" (
  rows: Rows,
  timer: Few,
  setting: Setting,
) {
  // Nothing outlives 50 steps but the cache, and a scan takes at most 53.
  busy = rows.map(row => "{row.steps}ms,{row.bytes},{row.kind}\n").join("")
  given = Machine { scan_speed: 10_000_000, ceiling: 1 << 20, pause_micros: 10, timer }
  [sooner, later] = ["300ms", "900ms"].map(idle => {
    simulate(trace("{busy}{idle},0,"), given, [setting], _ => {}).runs[0].runtime
  }) else panic("there are two")

  expect sooner.ledger.unreclaimed == 0
  expect later.pacer == sooner.pacer
  expect later.ledger.collections_started > sooner.ledger.collections_started
}

// What would be live after this many steps if bytes could be divided, with each batch's part
// rounded down and then up. It knows nothing of which steps get the odd bytes.
fn live_at_even_rates(workload: Workload, now: Int) -> (Int, Int) {
  var least = 0, most = 0, start = 0
  for phase in workload.phases {
    for batch in phase.batches {
      oldest = if batch.lifetime is :steps(count) { now - count } else { 0 }
      live_steps = max(min(now, start + phase.steps) - max(oldest, start), 0)
      least += batch.bytes * live_steps / phase.steps
      most += (batch.bytes * live_steps).ceil_div(phase.steps)
    }

    start += phase.steps
  }

  (least, most)
}

test "live data is what even rates give, to the nearest bytes" (rows: Rows) {
  workload = generated_trace(rows, 0)
  _ = simulate(workload, machine(1), [], now => {
    (least, most) = live_at_even_rates(workload, now.population.now)
    expect least <= now.population.live <= most
  })
}

test "whatever the setting, collections take turns and scan no faster than they can" (
  rows: Rows,
  scale: Scale,
  slack: u16,
  scan_speed: runtime.ScanSpeed,
  pause_micros: runtime.PauseMicros,
  timer: Few?,
  setting: Setting,
) {
  workload = generated_trace(rows, scale)
  ceiling = (live_by_step(workload).max() else 0) + (Int(slack) << scale)
  var collections = List<Collection>()
  given = Machine { scan_speed, ceiling, pause_micros, timer }
  simulation =
    simulate(workload, given, [setting], now => { collections.extend(now.runs[0].tick.finished) })

  expect simulation.first_excess is none
  expect collections.sum(each => each.freed) == simulation.runs[0].runtime.ledger.freed
  for at, collection in collections {
    if at > 0 { expect collection.started >= collections[at - 1].ended }
    expect collection.freed == collection.start_heap - collection.live

    scanning = collection.ended - collection.started - pause_micros + collection.assisted
    expect scanning * scan_speed >= i128(collection.live) * 1_000_000
  }
}
