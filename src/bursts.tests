import ./fixtures { trace }

// Takes rows of a duration and bytes, and returns where each burst starts and ends.
fn bursts_in(rows: [Str]) -> List<(Int, Int)> {
  workload = trace(rows.map(row => "{row},scratch").join("\n"))
  find(workload, usual_threshold(workload)).map(burst => (burst.start, burst.end))
}

test "a burst allocates at more than twice the median rate" {
  expect bursts_in(["10ms,100", "2ms,40", "10ms,100"]) == []
  expect bursts_in(["10ms,100", "2ms,41", "10ms,100"]) == [(10, 12)]
  expect bursts_in(["10ms,100"]) == []
  expect bursts_in(["10ms,0"]) == []
}

test "the median goes by time and not by rows, and fast rows in a run are one burst" {
  expect bursts_in(["1ms,50", "1ms,90", "20ms,20", "1ms,50"]) == [(0, 2), (22, 23)]
}

test "in a program that is idle half of the time, all allocation is a burst" {
  expect bursts_in(["5ms,1", "5ms,0"]) == [(0, 5)]
}

// Runs ten steps of 2 ms each, with bursts that end after two and four steps. Each collection is
// its first step, its last step, and how long it stalled.
fn recovery_times(collections: [(Int, Int, Int)]) -> List<Micros> {
  bursts = [Burst { start: 0, end: 2 }, Burst { start: 3, end: 4 }]
  var recovery = Recovery.new()
  for step in 0..10 {
    finished = collections.filter(each => each.1 == step).map(((first, last, stalled)) => {
      Collection {
        start_step: first,
        started: first * 2000,
        ended: (last + 1) * 2000,
        start_heap: 1,
        goal: 9,
        live: 1,
        scan_time: 1,
        peak: 2,
        demand: 1,
        stalled,
      }
    })

    recovery.record(bursts, step + 1, (step + 1) * 2000, finished)
  }

  recovery.times
}

test "recovery ends with the first on-time collection that started after the burst" {
  expect recovery_times([(2, 2, 0), (4, 6, 0), (8, 9, 0)]) == [2000, 6000]
}

test "a collection that started during a burst, or was late, doesn't end its recovery" {
  expect recovery_times([(1, 2, 0), (4, 6, 1)]) == []
  expect recovery_times([(3, 5, 0)]) == [8000]
}

test "one collection can end the recovery from several bursts" {
  expect recovery_times([(2, 4, 1), (5, 7, 0)]) == [12_000, 8000]
}
