// One program's heap and collector under one setting, a step at a time.
//
// The collector has a core of its own. A collection scans what was live when it started, and then
// frees what was dead at that time.
part step_rules

import ./heap { Ledger }
import ./pacer { Pacer, Progress }
import ./population { StepCount }
import ./setting { Setting }
import ./units { Micros, step_micros }

pub type ScanSpeed = Size where it >= 1
pub type PauseMicros = Int where it >= 0

pub data Machine {
  scan_speed: ScanSpeed,  // bytes per second, for the collector and for an assist alike
  ceiling: Size,
  pause_micros: PauseMicros,  // how long the program stops when a collection starts
  timer: StepCount? = none,   // a collection also starts at each multiple of this many steps
}

fn Machine.is_timer_due(self, step: Size) -> Bool {
  @timer is some(period) and step > 0 and step % period == 0
}

// Time in which the program did no useful work.
pub data Lost { paused: Micros = 0, assisted: Micros = 0, stalled: Micros = 0 }

pub fn Lost.total(self) -> Micros { @paused + @assisted + @stalled }

fn Lost.since(self, earlier: Lost) -> Lost {
  Lost {
    paused: @paused - earlier.paused,
    assisted: @assisted - earlier.assisted,
    stalled: @stalled - earlier.stalled,
  }
}

// What one collection faced, and what it has cost so far.
pub data Collection {
  start_step: Size,
  started: Micros,
  ended: Micros,
  start_heap: Size,
  goal: Size,
  live: Size,         // at its start
  scan_time: Micros,  // how long the collector would take alone
  peak: Size,
  steps: Size = 1,  // how many of the program's steps it overlapped
  demand: Size,     // what the program asked for in those steps
  assisted: Micros = 0,
  stalled: Micros = 0,
  freed: Size = 0,
  is_timed: Bool = false,  // the timer started it, and the trigger wouldn't have
}

// A collection started in time if it ended within its goal and never held the program up.
pub fn Collection.is_late(self) -> Bool { @assisted > 0 or @stalled > 0 or @peak > @goal }

pub fn Collection.runway(self) -> Size { max(@goal - @start_heap, 0) }

// Returns what the program would have allocated, at the rate that was seen, during a scan that it
// neither helped nor waited for.
pub fn Collection.runway_needed(self) -> i128 {
  scan_steps = max((@scan_time + step_micros - 1) / step_micros, 1)
  @demand * scan_steps / @steps
}

// How much scanning has been done by this time. The collector starts after the pause, and an assist
// adds as much again as it lasts.
pub spec fn Collection.scanned_by(self, time: Int, machine: Machine) -> Int {
  time - @started - machine.pause_micros + @assisted
}

// The scan time is what the live data takes at the machine's speed, rounded up to a microsecond.
spec fn Collection.has_right_scan_time(self, machine: Machine) -> Bool {
  (@scan_time - 1) * machine.scan_speed < @live * 1_000_000 <= @scan_time * machine.scan_speed
}

// A collection lasts until its scan is done, and at most to the end of that step. If the program
// was waiting for it, it ends at once.
pub spec fn Collection.took_its_time(self, machine: Machine) -> Bool {
  scanned = @scanned_by(@ended, machine)
  @has_right_scan_time(machine)
    and @assisted >= 0
    and @stalled >= 0
    and @scan_time <= scanned <= @scan_time + if @stalled > 0 { 0 } else { step_micros }
}

// What happened in one step.
pub data Tick {
  heap: Size = 0,  // just after the step's allocation
  lost: Lost = Lost {},
  finished: List<Collection> = [],
}

data Running { collection: Collection, scan_left: Micros }

spec fn Running.is_on_the_clock(self, clock: Int, machine: Machine) -> Bool {
  @collection.has_right_scan_time(machine)
    and @collection.assisted >= 0
    and @collection.stalled >= 0
    and @collection.started + machine.pause_micros <= clock
    and @scan_left == @collection.scan_time - @collection.scanned_by(clock, machine)
    and @scan_left >= -step_micros
    and (@collection.stalled == 0 or @scan_left == 0)
}

pub type Runtime {
  pub readonly machine: Machine,
  pub readonly pacer: Pacer,
  pub readonly ledger: Ledger = Ledger.new(),
  running: Running? = none,
  pub readonly steps: Size = 0,
  pub readonly clock: Micros = 0,
  pub readonly lost: Lost = Lost {},
  pub readonly peak: Size = 0,
  // of all the collections that have started, each counted whole
  pub readonly scan_time: Micros = 0,
  finished_late: Size = 0,

  // What the ticks have reported so far, as the claims remember it.
  pub readonly heaps: ProofOnly<List<Size>> = proof_only([]),
  pub readonly finished: ProofOnly<List<Collection>> = proof_only([]),
}
  // The heap never exceeds the ceiling, or the peak that is reported.
  claim @ledger.live + @ledger.unreclaimed <= @peak <= @machine.ceiling

  // The peak is the largest heap that any step had.
  claim @heaps.size == @steps
  claim every heap in @heaps { heap <= @peak }
  claim if @steps == 0 { @peak == 0 } else { @heaps.has(@peak) }

  // No time goes missing.
  claim @clock == @steps * step_micros + @lost.paused + @lost.assisted + @lost.stalled

  // Each collection costs one pause, and no lost time is negative.
  claim @lost.paused == @ledger.collections_started * @machine.pause_micros
  claim @lost.assisted >= 0 and @lost.stalled >= 0

  // Only one collection runs at a time: each has ended before any later one starts.
  claim every later in 0..@finished.size {
    every earlier in 0..later { @finished[earlier].ended <= @finished[later].started }
  }

  claim every collection in @finished {
    collection.ended <= if @running is some(running) { running.collection.started } else { @clock }
  }

  // Each one frees what was dead when it started, once it has scanned what was live.
  claim every collection in @finished {
    collection.freed == collection.start_heap - collection.live
      and collection.took_its_time(@machine)
  }

  // Each one is counted once, and between them they account for all that was freed or lost.
  claim @finished.size == @ledger.collections_finished
  claim @finished_late == @finished.count(collection => collection.is_late())
  claim @ledger.freed == @finished.sum(collection => collection.freed)
  claim @lost.assisted
    == @finished.sum(collection => collection.assisted) + (@running?.collection.assisted else 0)
  claim @lost.stalled
    == @finished.sum(collection => collection.stalled) + (@running?.collection.stalled else 0)

  // The scan time is that of every collection that has started, however far it has got.
  claim @scan_time
    == @finished.sum(collection => collection.scan_time) + (@running?.collection.scan_time else 0)

  claim if @running is some(running) {
    running.is_on_the_clock(@clock, @machine)
      and @ledger.condemned == running.collection.start_heap - running.collection.live
  }

  claim (@running is none) == (@ledger.condemned is none)
  claim @pacer.ceiling == @machine.ceiling

pub fn Runtime.new(machine: Machine, setting: Setting) -> Runtime {
  Runtime { machine, pacer: Pacer.new(setting, machine.ceiling) }
}

// A step doesn't end with a collection running that has nothing left to scan.
pub spec fn Runtime.is_between_steps(self) -> Bool {
  if @running is some(running) { running.scan_left > 0 }
}

// Room can be made under any setting, as long as the live data fits.
pub spec fn Runtime.can_step(self, died: Int, born: Int) -> Bool {
  @is_between_steps() and died <= @ledger.live and @ledger.live - died + born <= @machine.ceiling
}

pub fn Runtime.is_collecting(self) -> Bool { @running is not none }

// Returns the running collection, as far as it has got.
pub fn Runtime.unfinished(self) -> Collection? { @running?.collection }

// Every collection that has started, in order.
pub spec fn Runtime.collections(self) -> [Collection] {
  claim result.size == @ledger.collections_started

  if @running is some(running) { @finished + [running.collection] } else { @finished }
}

// This counts a running collection that is late already.
pub fn Runtime.late_collections(self) -> Size {
  claim result == @collections().count(collection => collection.is_late())

  // A setting that held the program up never looks as if it was always on time.
  claim if @lost.assisted + @lost.stalled > 0 { result > 0 }

  is_running_late = @unfinished() is some(collection) and collection.is_late()
  @finished_late + if is_running_late { 1 } else { 0 }
}

// Runs one step, in which the program lets go of some bytes and then allocates others.
pub fn Runtime.step(edit self, died: Size, born: Size) -> Tick {
  proved require @can_step(died, born)

  // step_rules.stet spells out each of these rules.
  spec step = Step { before: old self, died, born, tick: result }
  claim @follows_on(step)

  // Bytes
  claim @accounts_for_bytes(step)
  claim @reports_its_heap(step)

  // Collections
  claim @starts_collection_when_due(step)
  claim @starts_collection_from_its_heap(step)
  claim @plans_when_collection_ends(step)
  claim @reports_its_collections(step)

  // The timer
  claim @marks_timed_collections(step)
  claim @learns_nothing_from_timer(step)

  // Lost time
  claim @stalls_when_out_of_room(step)
  claim @stalls_again_only_for_room(step)
  claim @stalls_for_rest_of_scan(step)
  claim @assists_within_limit(step)
  claim @reports_its_lost_time(step)

  lost_before = @lost
  @ledger.release(died)
  @continue_or_start_collection(born)
  var finished = @make_room(born)
  @work(born)
  heap = @ledger.used()
  if @running is some(running) and running.scan_left <= 0 { finished.push(@finish_collection()) }

  Tick { heap, lost: @lost.since(lost_before), finished }
}

// Counts the step toward the running collection, or else starts one if it's due.
inline fn Runtime.continue_or_start_collection(edit self, born: Size) {
  if edit @running is some(running) {
    running.collection.steps += 1
    running.collection.demand += born
  } else if @pacer.is_collection_due(@ledger.used(), born) {
    @start_collection(born)
  } else if @machine.is_timer_due(@steps) {
    @start_collection(born, is_timed: true)
  }
}

// Stalls until the allocation fits, and returns the collections that the program waited for.
inline fn Runtime.make_room(edit self, born: Size) -> List<Collection> {
  proved require @has_room(born) or (@running is some(running) and running.scan_left >= 0)

  var finished = List<Collection>()
  if not @has_room(born) { finished.push(@stall()) }

  // What died during that collection is still there, and only a new one can free it.
  if not @has_room(born) {
    @start_collection(born)
    finished.push(@stall())
  }

  finished
}

fn Runtime.has_room(self, bytes: Size) -> Bool { @ledger.used() + bytes <= @machine.ceiling }

fn Runtime.start_collection(edit self, demand: Size, is_timed: Bool = false) {
  proved require @running is none

  speed = @machine.scan_speed
  scan_time = (i128(@ledger.live) * 1_000_000 + speed - 1) / speed
  collection = Collection {
    start_step: @steps,
    started: @clock,
    ended: @clock,
    start_heap: @ledger.used(),
    goal: @pacer.goal,
    live: @ledger.live,
    scan_time,
    peak: @ledger.used(),
    demand,
    is_timed,
  }

  @ledger.start_collection()
  @running = Running { collection, scan_left: scan_time }
  @scan_time += scan_time
  @lost.paused += @machine.pause_micros
  @clock += @machine.pause_micros
}

// Stops the program until the running collection has finished.
fn Runtime.stall(edit self) -> Collection {
  proved require @running is some(running) and running.scan_left >= 0

  edit running = @running else panic("a collection is running")
  running.collection.stalled += running.scan_left
  @lost.stalled += running.scan_left
  @clock += running.scan_left
  running.scan_left = 0
  @finish_collection()
}

// Allocates, and then does a millisecond of useful work and any assist that is due.
inline fn Runtime.work(edit self, born: Size) {
  proved require @has_room(born)
  proved require if @running is some(running) {
    running.scan_left >= 0 and running.collection.stalled == 0
  }

  @ledger.allocate(born)
  @peak = max(@peak, @ledger.used())
  @heaps = proof_only(@heaps + [@ledger.used()])
  @steps += 1
  @clock += step_micros

  edit running = @running else return
  progress = Progress {
    scan_time: running.collection.scan_time,
    scan_left: running.scan_left,
    runway: running.collection.runway(),
    runway_left: max(running.collection.goal - @ledger.used(), 0),
  }

  assist = @pacer.assist_time(progress, born)
  running.scan_left -= step_micros + 2 * assist  // Both cores scan during an assist.
  running.collection.peak = @ledger.used()
  running.collection.assisted += assist
  @lost.assisted += assist
  @clock += assist
}

fn Runtime.finish_collection(edit self) -> Collection {
  proved require @running is some(running) and running.scan_left <= 0

  // A timed collection never changes the trigger's position.
  claim if result.is_timed { @pacer.position == old @pacer.position }
  claim @pacer.is_planned_for(result.live)

  running = @running.take() else panic("a collection is running")
  collection = Collection {
    ..running.collection,
    ended: @clock,
    freed: @ledger.finish_collection(),
  }

  if collection.is_late() { @finished_late += 1 }
  @finished = proof_only(@finished + [collection])

  // A quiet moment says nothing about the runway that a busy one needs.
  if collection.is_timed {
    @pacer.plan(collection.live)
  } else {
    @pacer.learn(collection.live, collection.runway_needed())
  }

  collection
}
