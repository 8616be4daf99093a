import ./fixtures { trace }
import ./runtime { Machine }
import ./simulation

test "objects die when their lifetime is over, together with others that are due" {
  var population = Population.new(4)
  population.allocate(1, :steps(1))
  population.allocate(20, :steps(3))
  population.allocate(500, :forever)
  expect population.age() == 1

  population.allocate(300, :steps(2))
  expect population.age() == 0
  expect population.live == 820
  expect population.age() == 320
  expect population.age() == 0
  expect population.live == 500 and population.peak == 820
}

// Plays a trace, and returns the most groups that were kept after any step.
fn most_groups(rows: Str) -> Size {
  machine = Machine { scan_speed: 1, ceiling: 1, pause_micros: 0 }
  var most: Size = 0
  _ = simulation.simulate(trace(rows), machine, [], now => {
    most = max(most, now.population.groups.size)
  })

  most
}

// Nine tenths of a request live for 5 ms, and the rest for 50 ms.
test "no group is kept for objects that outlive the trace, or for no bytes" {
  expect most_groups("50ms,5000,request") == 5
  expect most_groups("1s,1,request\n1s,0,") == 1
}
