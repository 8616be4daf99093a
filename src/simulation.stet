// Plays a trace under several settings side by side. They share one population of objects, since
// each step is the same useful work under all of them, however long it takes.
import ./lifetimes { Batch }
import ./population { Population, StepCount }
import ./runtime { Machine, Runtime, Tick }
import ./setting { Setting }
import ./workload { Phase, Workload }

// One setting's runtime, and what happened in its latest step.
pub data Run { runtime: Runtime, tick: Tick = Tick {} }

pub type Simulation {
  pub readonly machine: Machine,
  pub readonly population: Population = Population.new(),
  pub readonly allocated: Size = 0,
  pub readonly born: Size = 0,  // in the latest step

  // The first step whose live data didn't fit. The runs stop there, and the population goes on, to
  // find how much memory it needs.
  pub readonly first_excess: Size? = none,
  pub readonly runs: List<Run>,
}
  // The runs stop just when live data alone exceeds the ceiling.
  claim (@first_excess is not none) == (@population.peak > @machine.ceiling)

  // Until then every run keeps up, and its live bytes are those whose lifetime isn't over.
  claim if @first_excess is none {
    every run in @runs { is_in_step(run.runtime, @machine, @population, @allocated) }
  }

  // A run's tick is that of its latest step.
  claim every run in @runs {
    run.runtime.steps == 0 or run.runtime.heaps.last() == run.tick.heap
  }

spec fn is_in_step(runtime: Runtime, machine: Machine, population: Population, total: Int) -> Bool {
  runtime.is_between_steps()
    and runtime.machine == machine
    and runtime.steps == population.now
    and runtime.ledger.live == population.live
    and runtime.ledger.allocated == total
    and runtime.peak >= population.peak
}

// Calls `observe` after each step.
pub fn simulate<E>(
  workload: Workload,
  machine: Machine,
  settings: [Setting],
  observe: fn(Simulation) fails E,
) -> Simulation {
  // The whole trace is played, to the byte.
  claim if succeeds {
    result.allocated == workload.bytes and result.population.now == workload.steps
  }

  claim if succeeds {
    result.machine == machine and result.runs.size == settings.size
  }

  runs = settings.map(setting => Run { runtime: Runtime.new(machine, setting) })
  var simulation = Simulation { machine, runs }
  for at, phase in workload.phases {
    invariant simulation.population.now == workload.phases[..at].sum(phase => phase.steps)
    invariant simulation.allocated
      == workload.phases[..at].sum(phase => phase.batches.sum(batch => batch.bytes))

    simulation.play(phase, observe)
  }

  simulation
}

fn Simulation.play<E>(edit self, phase: Phase, observe: fn(Simulation) fails E) {
  claim if succeeds {
    @allocated == old @allocated + phase.batches.sum(batch => batch.bytes)
  }

  claim if succeeds { @population.now == old @population.now + phase.steps }
  claim @machine == old @machine and @runs.size == old @runs.size

  var pending = copy phase.batches
  for done in 0..phase.steps {
    @step(edit pending, phase.steps - done)
    observe(self)
  }
}

fn Simulation.step(edit self, edit pending: List<Batch>, steps_left: StepCount) {
  claim @allocated + pending.sum(batch => batch.bytes)
    == old @allocated + (old pending).sum(batch => batch.bytes)
  claim if steps_left == 1 { pending.sum(batch => batch.bytes) == 0 }
  claim @population.now == old @population.now + 1
  claim @machine == old @machine and @runs.size == old @runs.size

  step = @population.now
  died = @population.age()
  @born = allocate_part(edit @population, edit pending, steps_left)
  @allocated += @born
  if @first_excess is not none { return }
  if @population.live > @machine.ceiling {
    @first_excess = step
    return
  }

  for edit run in @runs { run.tick = run.runtime.step(died, @born) }
}

// Allocates one step's part of each pending batch, and returns the bytes in all.
fn allocate_part(
  edit population: Population,
  edit pending: List<Batch>,
  steps_left: StepCount,
) -> Size {
  claim pending.sum(batch => batch.bytes) == (old pending).sum(batch => batch.bytes) - result
  claim if steps_left == 1 { pending.sum(batch => batch.bytes) == 0 }
  claim population.live == old population.live + result and population.now == old population.now
  claim population.peak == max(old population.peak, population.live)

  var born = 0
  for edit batch in pending {
    bytes = batch.bytes / steps_left
    population.allocate(bytes, batch.lifetime)
    batch.bytes -= bytes
    born += bytes
  }

  born
}
