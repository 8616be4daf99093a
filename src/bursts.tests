import ./fixtures { trace }

// Takes rows of a duration and bytes, and returns where each burst starts and ends.
fn bursts_in(rows: [Str]) -> List<(Int, Int)> {
  workload = trace(rows.map(row => "{row},scratch").join("\n"))
  find(workload, usual_threshold(workload)).map(burst => (burst.start, burst.end))
}

test "a burst allocates at more than twice the median rate" {
  expect bursts_in(["10ms,100", "2ms,40", "10ms,100"]) == []
  expect bursts_in(["10ms,100", "2ms,41", "10ms,100"]) == [(10, 12)]
  expect bursts_in(["10ms,100"]) == []
  expect bursts_in(["10ms,0"]) == []
}

test "the median goes by time and not by rows, and fast rows in a run are one burst" {
  expect bursts_in(["1ms,50", "1ms,90", "20ms,20", "1ms,50"]) == [(0, 2), (22, 23)]
}

test "in a program that is idle half of the time, all allocation is a burst" {
  expect bursts_in(["5ms,1", "5ms,0"]) == [(0, 5)]
}

// Runs ten steps of 2 ms each, with bursts that end after two steps and after `second_end`. Each
// collection is its first step, its last step, and how long it stalled.
fn recovery_times(collections: [(Int, Int, Int)], second_end: Size = 4) -> List<Micros?> {
  bursts = [Burst { start: 0, end: 2 }, Burst { start: 3, end: second_end }]
  all = collections.map(((first, last, stalled)) => Collection {
    start_step: first,
    started: first * 2000,
    ended: (last + 1) * 2000,
    start_heap: 1,
    goal: 9,
    live: 1,
    scan_time: 1,
    peak: 2,
    demand: 1,
    stalled,
  })

  var recovery = Recovery.new()
  for steps in 1..=10 {
    recovery.record(bursts, steps, steps * 2000, all.filter(each => each.ended == steps * 2000))
  }

  List.filled_by(2, at => recovery.time(at, all.first_where(each => each.ended > 20_000)))
}

test "recovery ends with the last late collection before two in a row are on time" {
  expect recovery_times([(2, 2, 1), (4, 4, 0), (5, 6, 1), (7, 7, 0), (8, 8, 0), (9, 9, 1)])
    == [10_000, 6000]
}

test "recovery is 0 if no collection follows the burst, or none is late" {
  expect recovery_times([]) == [0, 0]
  expect recovery_times([(3, 5, 0)]) == [0, 0]
  expect recovery_times([(2, 2, 0), (4, 6, 0), (8, 9, 0)]) == [0, 0]
}

test "a collection that started during a burst counts if it ends in a later step" {
  expect recovery_times([(0, 1, 1), (5, 5, 0)]) == [0, 0]
  expect recovery_times([(0, 2, 1), (5, 5, 0)]) == [2000, 0]
}

test "one collection can end the recovery from several bursts" {
  expect recovery_times([(2, 4, 1), (5, 7, 0)]) == [6000, 2000]
}

test "a program hasn't recovered if the last collection that counts is late" {
  expect recovery_times([(1, 2, 0), (4, 6, 1)]) == [none, none]
  expect recovery_times([(2, 3, 1)]) == [none, 0]
}

test "two in a row settle a burst only if both end after it" {
  expect recovery_times([(2, 3, 0), (4, 4, 0), (5, 6, 1)]) == [0, none]
}

test "a collection that's running at the end counts only if it's late so far" {
  expect recovery_times([(4, 5, 1), (9, 10, 0)]) == [none, none]
  expect recovery_times([(9, 10, 0)]) == [0, 0]
  expect recovery_times([(9, 10, 1)]) == [none, none]
  expect recovery_times([(2, 2, 0), (5, 5, 0), (9, 10, 1)]) == [0, none]
}

test "there's no recovery from a burst that lasts to the trace's end" {
  expect recovery_times([], second_end: 9) == [0, 0]
  expect recovery_times([], second_end: 10) == [0, none]
}
