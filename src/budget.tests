import ./fixtures { mistake }

test "every limit is read, in any order and from any of the texts" {
  expect parse(["recovery=1.5s,scanning=250.0001", "memory=64MiB", "delay=40us,lost=2.5%"])
    == Budget { memory: 64 << 20, lost: 2.5, delay: 40, scanning: 250.0001, recovery: 1_500_000 }
}

test "any limit may be 0" {
  expect parse(["memory=0,lost=0,delay=0,scanning=0%,recovery=0ms"])
    == Budget { memory: 0, lost: 0, delay: 0, scanning: 0, recovery: 0 }
}

test "a budget that's empty, or has an empty or unknown limit, is refused" {
  expect mistake(() => parse([
    "memory=1",
    each("", ",", "lost", "lost=1,", ",lost=1", "lost=1,,delay=1s"),
  ])) == "expected LIMIT=VALUE, as in lost=2%,delay=40ms"
  expect mistake(() => parse([each("pause=1ms", "=1", "Lost=1", "lost=1, delay=1s")]))
    == "the limits are memory, lost, delay, scanning and recovery"
}

test "a limit can't be given twice" {
  name = each(Limit.all).name
  expect mistake(() => parse(["{name}=0,{name}=0"])) == "{name} is given twice"
  expect mistake(() => parse(["{name}=0", "{name}=0"])) == "{name} is given twice"
}

test "a value that's negative or malformed is refused, with the form that it should have" {
  (limit, value) = match each(Limit.all) {
    :memory => (Limit.memory, each("-1", "-1MiB", "65PiB", "5%", "5ms"))
    :lost => (Limit.lost, each("-0.0001", "1.00001", "2%%", "%", "2ms", "1=2"))
    :scanning => (Limit.scanning, each("-1%", "0.00001%", "1e99"))
    :delay => (Limit.delay, each("-1us", "40", "1.5us", "500ns", "2%", "--help"))
    :recovery => (Limit.recovery, each("-1s", "never", "1.0000001s"))
  }

  expect mistake(() => parse(["{limit.name}={each(value, "")}"]))
    == "{limit.name} must be {limit.form}"
}

const sample = Trial {
  setting: Setting {},
  memory: 1000,
  lost: Ratio { time: 20, whole: 1000 },
  delay: 7,
  scanning: Ratio { time: 1500, whole: 1000 },
  recovery: 30,
}

test "a figure that's exactly at its limit meets it, and misses are listed in order" {
  expect parse(["recovery=30us,scanning=150,delay=7us,lost=2,memory=1000"])
    .misses(sample)
    .is_empty()
  expect parse(["recovery=29us,scanning=149.9999,delay=6us,lost=1.9999,memory=999"]).misses(sample)
    == [:memory, :lost, :delay, :scanning, :recovery]
  expect parse(["delay=6us"]).misses(sample) == [:delay]
}

test "a percentage is compared exactly, however large the times and the limit" {
  whole = i128(100) << 110
  at_limit = Ratio { time: whole / 50, whole }
  expect not at_limit.exceeds(2) and Ratio { ..at_limit, time: at_limit.time + 1 }.exceeds(2)
  expect not at_limit.exceeds(Percent.units(Int.max_value()))
  expect Ratio { time: 1, whole }.exceeds(0) and not Ratio { time: 0, whole }.exceeds(0)
}

test "a burst with no recovery misses any limit on recovery, and no other" {
  unrecovered = Trial { ..sample, recovery: none }
  expect parse(["recovery=1000h"]).misses(unrecovered) == [:recovery]
  expect parse(["lost=2"]).misses(unrecovered).is_empty()
}

fn costing(memory: Size, lost: Micros) -> Trial {
  Trial { ..sample, memory, lost: Ratio { time: lost, whole: 1000 + lost } }
}

test "the choice has the least memory, then the least lost time, and then comes first" {
  budget = parse(["lost=5%"])
  expect budget.choose([costing(9, 0), costing(8, 50), costing(7, 60)]) == 1
  expect budget.choose([costing(8, 3), costing(8, 2), costing(8, 2), costing(9, 0)]) == 1
  expect budget.choose([costing(7, 60)]) is none and budget.choose([]) is none
}
