import ./bursts { Recovery }
import ./comparison { Tally }
import ./runtime { Collection, Runtime }
import ./setting { Setting }
import ./units { Micros }

// A burst of one step starts every other step. After each, a late collection takes the time given,
// and then two are on time. There's no recovery from any further bursts.
fn score_with_recoveries(name: Str, burst_count: Size, times: [Micros]) -> Score {
  all_bursts = List.filled_by(times.size, at => Burst { start: 2 * at, end: 2 * at + 1 })
  var recovery = Recovery.new(), clock: Micros = 0
  for at, time in times {
    clock += 1000
    recovery.record(all_bursts, 2 * at + 1, clock, [])
    collection = Collection {
      start_step: 2 * at + 1,
      started: clock,
      ended: clock + time,
      start_heap: 1,
      goal: 9,
      live: 1,
      scan_time: 1,
      peak: 2,
      demand: 1,
    }

    clock += time
    late = Collection { ..collection, stalled: time }
    recovery.record(all_bursts, 2 * at + 2, clock, [late, collection, collection])
  }

  machine = Machine { scan_speed: 1, ceiling: 9, pause_micros: 0 }
  Score { runtime: Runtime.new(machine, Setting { name }), tally: Tally { recovery }, burst_count }
}

test "settings are ranked by their slowest recovery, and all that tie are named" {
  scores = [
    score_with_recoveries("uneven", 2, [1000, 9000]),
    score_with_recoveries("steady", 2, [5000, 5000]),
    score_with_recoveries("partial", 2, [1000]),
    score_with_recoveries("slowing", 2, [4000, 5000]),
  ]

  expect fastest_recovery(scores) == "steady and slowing"
}

expect recovery_text(score_with_recoveries("uneven", 3, [2000, 9000, 1000]).recoveries())
  == "9.0 ms"

test "bursts past the third are counted" {
  four = List.filled_by(4, at => Burst { start: 2 * at, end: 2 * at + 1 })
  three = "0.000 s to 0.001 s, 0.002 s to 0.003 s, 0.004 s to 0.005 s"
  expect burst_list(four[..3]) == three
  expect burst_list(four) == "{three} and 1 more"
}
