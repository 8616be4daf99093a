fn refusal(texts: [Text]) -> Text {
  _ = parse(texts) catch e { return e.message }
  "accepted"
}

test "every limit is read, in any order and from any of the texts" {
  expect parse(["recovery=1.5s,scanning=250.0001", "memory=64MiB", "delay=40us,lost=2.5%"])
    == Budget { memory: 64 << 20, lost: 2.5, delay: 40, scanning: 250.0001, recovery: 1_500_000 }
}

test "any limit may be 0" {
  expect parse(["memory=0,lost=0,delay=0,scanning=0%,recovery=0ms"])
    == Budget { memory: 0, lost: 0, delay: 0, scanning: 0, recovery: 0 }
}

test "a budget that's empty, or has an empty or unknown limit, is refused" {
  expect refusal(["memory=1", each("", ",", "lost", "lost=1,", ",lost=1", "lost=1,,delay=1s")])
    == "expected LIMIT=VALUE, as in lost=2%,delay=40ms"
  expect refusal([each("pause=1ms", "=1", "Lost=1", "lost=1, delay=1s")])
    == "the limits are memory, lost, delay, scanning and recovery"
}

test "a limit can't be given twice" {
  name = each(Limit.all).name
  expect refusal(["{name}=0,{name}=0"]) == "{name} is given twice"
  expect refusal(["{name}=0", "{name}=0"]) == "{name} is given twice"
}

test "a value that's negative or malformed is refused, with the form that it should have" {
  (limit, value) = match each(Limit.all) {
    :memory => (Limit.memory, each("-1", "-1MiB", "65PiB", "5%", "5ms"))
    :lost => (Limit.lost, each("-0.0001", "1.00001", "2%%", "%", "2ms", "1=2"))
    :scanning => (Limit.scanning, each("-1%", "0.00001%", "1e99"))
    :delay => (Limit.delay, each("-1us", "40", "1.5us", "500ns", "2%", "--help"))
    :recovery => (Limit.recovery, each("-1s", "never", "1.0000001s"))
  }

  expect refusal(["{limit.name}={each(value, "")}"]) == "{limit.name} must be {limit.form}"
}
