test "objects die when their lifetime is over, together with others that are due" {
  var population = Population.new()
  population.allocate(1, :steps(1))
  population.allocate(20, :steps(3))
  population.allocate(500, :forever)
  expect population.age() == 1

  population.allocate(300, :steps(2))
  expect population.age() == 0
  expect population.live == 820
  expect population.age() == 320
  expect population.age() == 0
  expect population.live == 500 and population.peak == 820
}
