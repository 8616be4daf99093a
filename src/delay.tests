fn worst(losses: [Micros], window: StepCount) -> Micros {
  var delay = Delay.new(window)
  for lost in losses { delay.record(lost) }
  delay.worst
}

test "a window slides a step at a time, and may be at either end of the trace" {
  expect worst([0, 5, 5, 0], 2) == 10
  expect worst([5, 0, 5], 2) == 5
  expect worst([9, 1, 0, 2, 2], 2) == 10
  expect worst([2, 2, 0, 1, 9], 2) == 10
}

test "a trace that's shorter than the window counts whole" { expect worst([1, 2, 3], 60_000) == 6 }

type ShortWindow = StepCount where it <= 8

test "the worst window is the one that adding up each of them finds" (
  losses: List<u32>,
  window: ShortWindow,
) {
  totals =
    List.filled_by(losses.size, at => losses[at..].first_items(window).sum(lost => Int(lost)))
  expect worst(losses.map(lost => Micros(lost)), window) == (totals.max() else 0)
}
