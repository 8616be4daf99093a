// Plays a trace under several settings side by side. They share one population of objects, since
// each step is the same useful work under all of them, however long it takes.
import ./demand
import ./flow { Flow }
import ./population { Population }
import ./runtime { Machine, Runtime, Tick }
import ./setting { Setting }
import ./workload { Phase, Workload }

// One setting's runtime, and what happened in its latest step.
pub data Run { runtime: Runtime, tick: Tick = Tick {} }

pub type Simulation {
  pub readonly trace: ProofOnly<List<Phase>>,
  pub readonly settings: ProofOnly<List<Setting>>,
  pub readonly machine: Machine,
  pub readonly population: Population,
  pub readonly allocated: Size = 0,
  pub readonly born: Size = 0,       // in the latest step
  pub readonly peak_born: Size = 0,  // the most in any step

  // The first step whose live data didn't fit. The runs stop there, and the population goes on, to
  // find how much memory it needs.
  pub readonly first_excess: Size? = none,
  pub readonly runs: List<Run>,
}
  // The population has had just the trace's allocations, each with its own time and lifetime.
  claim @population.births == demand.births_until(@trace, @population.now)
  claim @population.live == demand.live_at(@trace, @population.now)
  claim @population.peak == demand.most_live(@trace, @population.now)
  claim @peak_born == demand.most_born(@trace, @population.now)

  // The runs stop just when live data alone exceeds the ceiling.
  claim if @first_excess is some(step) { demand.is_first_excess(@trace, step, @machine.ceiling) }
  claim (@first_excess is not none) == (@population.peak > @machine.ceiling)

  // Until then every run keeps up, and its live bytes are those whose lifetime isn't over.
  claim if @first_excess is none {
    every run in @runs { is_in_step(run.runtime, @machine, @population, @allocated) }
  }

  // There is one run for each setting, in order.
  claim @runs.size == @settings.size
  claim every at in 0..@runs.size { @runs[at].runtime.pacer.setting == @settings[at] }

  // A run's tick is that of its latest step.
  claim every run in @runs {
    run.runtime.steps == 0 or run.runtime.heaps.last() == run.tick.heap
  }

spec fn is_in_step(runtime: Runtime, machine: Machine, population: Population, total: Int) -> Bool {
  runtime.is_between_steps()
    and runtime.machine == machine
    and runtime.steps == population.now
    and runtime.ledger.live == population.live
    and runtime.ledger.allocated == total
    and runtime.peak >= population.peak
}

// Calls `observe` after each step. This, Runtime.work and Pacer.assist_time are inline because a
// run takes about 7% longer if the compiler leaves them as calls.
pub inline fn simulate<E>(
  workload: Workload,
  machine: Machine,
  settings: [Setting],
  observe: fn(Simulation) fails E,
) -> Simulation {
  // The whole trace is played, to the byte.
  claim if succeeds {
    result.allocated == workload.bytes
      and result.population.now == result.population.end == workload.steps
  }

  claim if succeeds {
    result.trace == workload.phases and result.machine == machine and result.settings == settings
  }

  // The observer sees each step once, in order, so no tick is missed or repeated.
  claim before show_step(now, _) { now.population.now == show_step.calls.size + 1 }
  claim if succeeds { show_step.calls.size == workload.steps }

  runs = settings.map(setting => Run { runtime: Runtime.new(machine, setting) })
  var simulation = Simulation {
    trace: proof_only(workload.phases),
    settings: proof_only(settings),
    machine,
    population: Population.new(workload.steps),
    runs,
  }

  for at, phase in workload.phases {
    invariant simulation.population.now == workload.phases[..at].sum(phase => phase.steps)
    invariant show_step.calls.size == simulation.population.now
    invariant simulation.allocated
      == workload.phases[..at].sum(phase => phase.batches.sum(batch => batch.bytes))

    proof demand.phases_follow_on(workload.phases, at)
    simulation.play(phase, observe)
  }

  simulation
}

fn Simulation.play<E>(edit self, phase: Phase, observe: fn(Simulation) fails E) {
  proved require demand.comes_next(@trace, @population.now, phase)
  proved require @population.now + phase.steps <= @population.end

  claim if succeeds {
    @allocated == old @allocated + phase.batches.sum(batch => batch.bytes)
  }

  claim if succeeds { @population.now == old @population.now + phase.steps }
  claim @trace == old @trace and @machine == old @machine and @settings == old @settings

  claim before show_step(now, _) {
    now.population.now == old @population.now + show_step.calls.size + 1
  }

  claim if succeeds { show_step.calls.size == phase.steps }

  var flows = phase.batches.map(batch => Flow.new(batch, phase.steps))
  for offset in 0..phase.steps {
    invariant @allocated == old @allocated + demand.allocated_after(phase, offset)

    @step(phase, offset, edit flows)
    show_step(self, observe)
  }
}

// Each of the phase's batches has a flow, which has been through this many of its steps.
spec fn have_reached(flows: [Flow], phase: Phase, offset: Int) -> Bool {
  flows.size == phase.batches.size and every at in 0..flows.size {
    flows[at].has_reached(phase.batches[at], phase.steps, offset)
  }
}

// A claim can count the calls of a function, but not those of a closure.
fn show_step<E>(now: Simulation, observe: fn(Simulation) fails E) { observe(now) }

fn Simulation.step(edit self, phase: Phase, offset: Size, edit flows: List<Flow>) {
  proved require offset < phase.steps and @population.now < @population.end
  proved require have_reached(flows, phase, offset)
  proved require demand.births_in(phase, offset, @population.now + 1)
    == demand.births_at(@trace, @population.now + 1)

  claim @allocated - old @allocated
    == demand.allocated_after(phase, offset + 1) - demand.allocated_after(phase, offset)
  claim @population.now == old @population.now + 1 and have_reached(flows, phase, offset + 1)

  // Each tick lists just the collections that its run ended in this step.
  claim if @first_excess is none {
    every at in 0..@runs.size {
      @runs[at].runtime.finished == (old @runs)[at].runtime.finished + @runs[at].tick.finished
    }
  }

  claim @trace == old @trace and @machine == old @machine and @settings == old @settings

  step = @population.now
  died = @population.age()
  @born = allocate_part(edit @population, phase, offset, edit flows)
  @allocated += @born
  @peak_born = max(@peak_born, @born)
  if @first_excess is not none { return }
  if @population.live > @machine.ceiling {
    @first_excess = step
    return
  }

  step_each(edit @runs, died, @born)
}

fn step_each(edit runs: List<Run>, died: Size, born: Size) {
  proved require every run in runs { run.runtime.can_step(died, born) }

  claim runs.size == old runs.size
  claim every at in 0..runs.size { runs[at].has_stepped((old runs)[at].runtime, died, born) }

  for edit run in runs { run.tick = run.runtime.step(died, born) }
}

spec fn Run.has_stepped(self, before: Runtime, died: Int, born: Int) -> Bool {
  @runtime.is_between_steps()
    and @runtime.machine == before.machine
    and @runtime.pacer.setting == before.pacer.setting
    and @runtime.steps == before.steps + 1
    and @runtime.ledger.live == before.ledger.live - died + born
    and @runtime.ledger.allocated == before.ledger.allocated + born
    and @runtime.peak >= max(before.peak, @runtime.ledger.live)
    and @runtime.heaps.last() == @tick.heap
    and @runtime.finished == before.finished + @tick.finished
}

// Allocates what a phase does in one of its steps, and returns the bytes in all.
fn allocate_part(
  edit population: Population,
  phase: Phase,
  offset: Size,
  edit flows: List<Flow>,
) -> Size {
  proved require offset < phase.steps and have_reached(flows, phase, offset)

  claim have_reached(flows, phase, offset + 1)
  claim result == demand.allocated_after(phase, offset + 1) - demand.allocated_after(phase, offset)
  claim population.live == old population.live + result and population.now == old population.now
  claim population.peak == max(old population.peak, population.live)
  claim population.births == old population.births + demand.births_in(phase, offset, population.now)

  var born = 0
  for edit part in flows {
    bytes = part.next(phase.steps)
    population.allocate(bytes, part.lifetime)
    born += bytes
  }

  born
}
